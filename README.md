# Sound Landmarks Level Plan

This page helps the maker of an audio game find where a blind player would get lost. You lay out
rooms, place sounds such as fountains, clocks and humming doors, and mark the player's route. The
page carries each sound through the doorways, and warns of silent stretches, drowned-out clues and
look-alike sounds. It tells what the player hears at each step, and can play that in stereo.

Everything can be done by keyboard. Every move is described in the line under the drawing, which is
a live region for screen readers. The page has no server, and is written in Stet.

## Start it

You need Stet, and Node 22.15 or later. Run this in the project's folder, and then open
http://127.0.0.1:8080.

    stet run --watch

## Find and mend a warning

A first visit opens the sample level, which has three warnings. If you've changed it, choose "Load
the sample level" in the File menu and reload the page. Then press these keys.

1. Press W to go to the first warning, and W again for the second. The page says:
   > B. Silent stretch. Steps 34 to 36, in Passage. No landmark reaches here. Add one, or let one
   > carry farther.
2. Press N three times to walk on to where something is heard.
   > Step 37 of 59. Go south in Passage. Humming door ahead right, 31 dB.
3. That hum needs to carry farther. Press O five times to go through the sounds to it.
   > Humming door. A humming landmark sound, 35 dB, 125 Hz to 250 Hz. In the doorway between Passage
   > and Workshop, column 27, row 16.
4. Press plus three times to make it louder. The silent stretch is gone.
   > Made Humming door a humming landmark sound, 38 dB, 125 Hz to 250 Hz. 2 warnings, down from 3.

Press W to go on to the other two warnings, each of which says what to try.

| Keys, while the plan has the focus | What they do |
|-|-|
| Arrows, Shift+arrows | Move a square, or skip to the next thing. |
| R, S, G | Draw a room, resize it, or grab anything. Enter finishes, and Escape cancels. |
| D | Add a door in a wall between two rooms, or open or close it. |
| 1 to 8, plus, minus | Place a sound, or make it louder or softer. |
| T | Add a stop to the route. |
| Enter | Edit the sound, door, stop or room that's here. Escape comes back. |
| W, O, Shift+D, Shift+R, Shift+T | Go to the next warning, sound, door, room or stop. |
| N, P, Space | Step along the route, step back, or walk it. |
| H, L | Say all that's heard here, or listen to it. |
| Delete, Ctrl+Z, Ctrl+K, ? | Remove, undo, find a command, or see all the keys. |

## The rules

### How sound travels

- A sound has a loudness, a pitch range and a character, such as ticking or humming.
- A square is one step. A sound loses 1 to 1.7 dB a step, more if it's high, and isn't heard below
  30 dB. Walls stop it.
- A sound in your own room comes straight from its source. Any other takes the loudest way through
  the doors, and seems to come from the last doorway on that way.
- A doorway takes 2 dB, turning out of it up to 6 dB, and a closed door 10 to 24 dB more. A sound on
  a door is in both rooms, and so is a listener in a doorway, even if the door is closed.
- Closing or locking a door never makes a sound louder. One can still become easier to make out, if
  what drowned it is shut away. If it now comes by another doorway, one ear can get more of it.
- A sound is drowned by one that's 10 dB louder and overlaps it in pitch, or by any that's 20 dB
  louder. A sound is *made out* where it's heard and isn't drowned, whatever its role.

### The warnings

A sound's role is landmark, clue or background, and the player steers by the first two. Warnings go
by what's heard at each step of the route, and are listed in the route's order.

- A **silent stretch** is one or more steps where no landmark or clue is made out.
- A **drowned-out clue** is a stretch where a clue is heard but drowned.
- **Look-alike sounds** have the same character, share half of the narrower pitch range, and are
  made out within three steps of each other. At least one is a landmark or a clue. The other can be
  background, since a player can't hear a role. A pair gets one warning for each stretch.
- A **missed clue** is heard nowhere on the route.
- **No way through** means that a stop can't be reached. It blames locks if only they prevent that.

One stop is a route. With none there are no warnings, so W, the text view and the report say
"Nothing is checked until there's a route." An edit that takes away the last stop ends with that too,
in place of any news of the warnings.

### The layout and the route

- Rooms are rectangles with walls between them, and doors go in walls that two rooms share. Sounds
  and stops go on a floor or in a doorway. No square has two doors or two sounds. An edit or a file
  that breaks these rules is refused.
- Whatever loses its floor or its wall is removed with it, and the page says so.
- Every object and warning on the drawing appears exactly once in the text view.
- The route takes a shortest way from each stop to the next, avoiding the doors that are locked by
  then. The player can step out of a locked doorway. Closed doors shut again behind the player.
- Stops may share a square. One on the same square as the stop before it is reached at the same
  step, which names them all, as in "to stops 2 and 3".

### How a level changes along the route

- A door starts open, closed or locked. A locked door passes sound as a closed one does, and D opens
  it. A sound comes "through locked door 4", as it does "through closed door 3".
- A sound starts on or off. One that's off is heard nowhere.
- A stop can set any doors and sounds. Its changes take effect from the step after it's reached,
  until another stop alters them. Stops that are reached together make theirs in order.
- A stop's changes make one sentence, doors first, which ends its entry and its step's description
  and passage.
- A stop has at most one change for each door or sound, so adding a second replaces the first. A
  change follows its stop and its door or sound through every edit, and is removed with either. A
  file with two changes for one thing at a stop, or with one for a missing thing, is refused.
- While you're at a step, by N, P, Space or a warning, the drawing, H, Heard here and the headphones
  give the level as it is then. Otherwise they give the start. Edits to doors and sounds, and their
  entries, always concern the start.
- An edit, an undo or a redo can move your step to another square, and so take it away. If the
  level there wasn't as at the start, the page says "Back to the level at the start." before any
  news of the warnings. Reversing it on the spot gives you the step again.

### How a sound ducks the others

- Any sound can have the switch "Ducks the others", and its entry then says so after its first
  sentence. It's off for new sounds, in the sample and in older levels, and stops don't alter it.
- A ducking sound that's on makes every sound that doesn't duck 10 dB softer. Several together still
  take just 10 dB, and they never duck each other.
- It ducks on every square where it would be heard with all the doors open, even if it's drowned or
  shut away. Otherwise closing a door on it would make the rest louder.
- A ducked sound keeps its direction, and its description adds ", ducked" before any ", drowned by".
  Hearing, drowning, the warnings, the floor's colors and the headphones go by the ducked levels.
- A silent stretch blames ducking if, with nothing ducking, a landmark or a clue would be made out
  at one of its steps. Otherwise it blames the background if one would then be heard there, and
  says "No landmark reaches here." if none would. A missed clue blames ducking if it would then be
  heard on the route.
- Such a warning names, in the text view's order, every sound that ducks at the steps where ducking
  makes that difference.

### The headphones

- Each sound plays on the side that the page's words give. The listener faces as the player does at
  a step, and north elsewhere. H always gives compass points. A sound behind is 100 cents flat.
- Levels above 60 dB are squeezed, so a duck from 74 to 64 dB is a drop of just 2 dB.
- A level has one master volume, which is low enough never to overload the headphones, and is the
  same whatever is closed, off or ducking. One sound of 90 dB costs the rest 6 dB, and six together
  cost about 20 dB.
- A square plays the same every time. Two hums of one pitch add up, by 6 dB if they're equal. Other
  look-alikes have the same sound, but their own timing or noise.

### Editing

- An edit changes only the thing that it's made to, and what depends on that.
- Where things share a square, commands take the one that you went to by its key or its entry.
  Otherwise they take the top one: a sound, then the stops from the latest back, then a door or a
  room. Grabbing a thing that you came to by the arrows doesn't choose it.
- A thing stays chosen as it's carried, dragged or reordered, until the cursor leaves it or you
  click it. The top one is taken once it's removed, or something new is put on its square, and Undo
  reverses that too.
- After you go to a stop, N and P go on from its step. If you come to its square by the arrows or a
  click, they go on from the first stop there.
- If the entry that you last went to has gone, the key for the next one goes on from the nearest
  earlier entry that's still there, or else from the top. A warning counts as gone if its steps
  change, but not if only its cause does.
- A click with nothing in hand only moves the cursor, even if it slips by up to 3 pixels into the
  next square. A drag goes as far as the mouse does, and scrolling meanwhile adds nothing to it.
- Undo goes back 200 changes, and forgets them at a reload or when another tab changes the level. In
  a name field, Ctrl+Z takes back only what was typed in that name since the cursor came to it.
- The level is saved in the browser. The File menu opens and downloads levels, downloads a text
  report, and brings back any of the last 20 levels that were replaced.

## Limits

**The model** is for planning, like a game engine's, and has no echoes. Its numbers are design
choices, and haven't been tried with players.

- Sounds never add up to drown another, so that a warning can always name one to change. A clue of
  49 dB among eight fans that are each heard at 58 or 59 dB gets no warning, though together they'd
  be 18 dB louder.
- Identical sounds that are made out more than three steps apart get no warning, though a player
  who's lost could still take one for the other.
- A ducking sound that you can't hear, behind a shut door, can still add or remove a warning.
- Two sounds that overlap in pitch can cancel each other very slightly in the headphones, so
  shutting away a much softer one can add a trace of up to 0.33 dB. For two sounds of one character
  at its usual pitch, it's under 0.1 dB.

**The page** has been run only in Chromium, and Stet's pages are experimental. Nobody has yet tried
it with a real screen reader, or judged its synthesized sounds by ear.

- Removing the sample's Fireplace says "Still 3 warnings, with changes.", though none changed.
- A change to only the cause of a silent stretch or a missed clue isn't announced.
- The drawing cuts a Russian name to half as many letters.
- Space walks too fast to be spoken, though N and P go at your own pace.
- On a magnified page, the cursor and its description can be out of sight.
- Another tab's edits aren't announced, and its things are known again only by what they're like.
  One that it alters in the same edit as it removes another of that kind counts as gone.
- If two tabs save at the same moment, the later one wins. A browser that's killed can lose its last
  minute of saves.

**A level** has a grid of 32 by 18, and holds 24 rooms, 40 doors, 24 sounds and 16 stops. A sound
is from 35 to 90 dB, and a level's file can have up to 200,000 bytes.

- In a full level an edit takes under 0.1 s, or about 0.25 s if every stop changes something. That
  rises to 0.5 s if nearly every sound ducks too, and by about 0.1 s more if there's then a silent
  stretch or a missed clue.
- Twenty-four identical torches on a long route give 1,600 warnings, whose flags bury the drawing.
  An edit then takes 0.6 s, or 1.4 s with the walkthrough showing.
- With 24 sounds playing, the first turn that puts them behind you takes about 0.3 s.

## What is proved

The proofs cover what the page works out, for every level that it accepts. They take on trust how
much a sound loses to distance, a turn and a door, and the rounding of a direction to eight points.

- **Sound.** On every square, the sounds that are heard, their levels, their doorways and what's
  drowned are just those that the rules give. The loudest sound that could drown one is blamed. A
  role changes nothing that's heard or made out.
- **Closing a door.** Whatever you hear on a square afterward, you heard there before, at least as
  loudly. That holds if the door shuts a ducking sound away, for a stop that only shuts doors, and
  after every stop for a door that's shut at the start. The edit that D makes on an open door closes
  it and alters nothing else, and a lower level never rounds to a higher figure.
- **Ducking.** Sounds are ducked just where the rules say, by exactly 10 dB, and keep their
  directions. While no ducking sound is on, nothing is turned down.
- **Changes at stops.** The level starts as it was built, and each stop makes its own changes and no
  others. At every step, you hear what you would in a level that was built as things are by then.
- **The route.** It goes a square at a time to each stop in turn, by a shortest walk that enters no
  locked door. It ends early only if there's no such walk, and blames locks just when there'd be one
  without them.
- **The warnings.** They cover just the steps, sounds and stops that the rules give, with the causes
  that the rules give, in the route's order, and no fault has two. If a level has a route and no
  warnings, the player gets to every stop, has something to steer by at every step, and makes out
  each clue somewhere. If the same is heard, making just one of two look-alike landmarks or clues
  background takes no step out of their warning.
- **The text view.** The list that it and the drawing are made from has each object and warning
  exactly once, and nothing else. Each entry leads to its own square, and rightly gives an object's
  column and row, how a door starts, and a warning's kind and steps. A sound's entry rightly gives
  its character, role and loudness, and whether it ducks or starts off. The walkthrough has each
  step exactly once.
- **The layout.** Every edit, opened file and saved level is checked, and the check passes just the
  levels that keep the rules and limits for a layout and its stops' changes. The sample and the
  empty level keep them.

## What is only tested

Everything else is only tested, often against slow models on generated levels. That includes these:

- The amounts that a sound loses, and the rounding of directions, are tested. So is the fact that a
  way back through a sound's own room is never louder.
- Tests check which of several shortest ways the route takes, and how the player faces at first.
  They also check, on whole levels, that making one look-alike background leaves their warning.
- Tests check that the drawing and the text view show their list, and that nothing covers a stop's
  number. They check the rest of the page's words, that following a warning's advice helps, and that
  a level with no route never gets the all-clear.
- Tests check that the page gives the right step's level, that each key and switch makes its edit,
  and that a good edit is accepted and changes only what it should. All the rules under "Editing"
  are only tested. Clicks, drags and Ctrl+Z in names are tried in Chromium.
- Page tests compare what's sent to the headphones with the page's words, and check that closing a
  door turns nothing up. test/headphones.py measures each ear in Chromium with pure tones, and
  test/closing.py measures it over four seconds as a door closes on the page's own sounds.
- Older levels are tested to open. That their reports and volumes are the same as before is tested
  just for the sample.
- Only tests show that the page doesn't crash or hang.

Nothing tests the way from the browser to the device, or how long a change of volume or side takes.
That each character plays its own sound is checked only for a clock and a fountain.

## Working on the code

    stet test           # runs the tests, some of which need Chromium
    stet test --scripts # also measures the sound in Chromium (needs Python 3.10 or later)
    stet prove          # proves the claims
    stet release        # writes the site to site/dist

The code is in site/src. The files in the first three rows have no vars or views.

| Part | Files |
|-|-|
| The level | grid, sound, plan, stages, changes, lineup, gesture, roster, sample, shelf |
| What's heard | acoustics, bearing, hearing, route, journey, runs, causes, warnings, survey, marks, bookmark, shading, badges, mix, synth |
| Words | phrases, narration, deeds, entries, account, report |
| State | level, cursor, hand, choice, scene, status |
| Commands | commands, moving, visiting, building, walk, pointer, filing, speaker, headphones |
| Views | app, and the files that it draws |

A `Change` is an edit, and what a stop does is a `StopChange`. A `Thing` is a place in a list, so
whatever has to outlast an edit keeps its `Tag`. An edit's `Lineup` says what it removes and
renumbers.

The rules that the proofs follow are in ways.stet and the files that end in `_rules`, with lemmas in
site/src/proofs. They and the tests' slow models repeat the code on purpose, so keep them apart from
it. Tests are filed by subject. Their shared helpers are in helpers, survey_helpers, page_helpers,
mouse, proofreading and generated, and readme.tests follows the example above.

The page uses Stet's look, icons, dialog, menus, tabs, tooltips, shortcuts, range slider, sortable
and undo. These parts were left out:

- zoomable takes the arrows, plus, minus and dragging, which the cursor needs.
- toasts would be a second voice beside the one line that describes every move.
- data_table and tree_view can hide rows, and the text view has to show everything. Its entries are
  sentences, with no columns.
- panes fill a parent of fixed size, but this page has to become one column when it's narrow or
  magnified.
- combobox is for lists that are too long for a select, and a stop picks from at most 64 things.
- uploads is for sending files, and the one file here is read in the page.
