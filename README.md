# Sound Landmarks Level Plan

A keyboard-operated level plan for audio games. Lay out rooms, place fountains, clocks and humming
doors, and mark the route that the player should take. The page carries each sound through the
doorways, and reports silent stretches, drowned-out clues and look-alike sounds, with a step-by-step
account of what the player hears. It can play that in stereo too.

It has no server, and is written in Stet, whose pages are experimental.

    stet run --watch    # serves it at http://127.0.0.1:8080 (needs Node 22.15 or later)
    stet test           # runs the tests, a few of which need Chromium
    stet test --scripts # also measures the sound in Chromium (needs Python 3.10 or later)
    stet prove          # proves the claims
    stet release        # writes the site to site/dist

## Using it

The page opens on a sample level with three faults to mend. Every move is described in the line
under the drawing, which is a live region for screen readers. Clicking and dragging work too. A
click only moves the cursor, even if it slips by up to 3 pixels into the next square. A drag goes as
far as the mouse does, and scrolling meanwhile adds nothing to it.

| Keys, while the plan has the focus | |
|-|-|
| Arrows, Shift+arrows | Move a square, or skip to the next thing |
| R, S, G | Draw a room, resize it, or grab anything. Enter finishes, and Escape cancels |
| D | Add a door in a wall between two rooms, or open or close it. Enter then lets you lock it |
| 1 to 8 | Place a sound. Enter then edits its loudness, pitch range, character and role, whether it starts on, and whether it ducks the others |
| T | Add a stop to the route. Enter then adds, alters and removes its changes |
| W, O, Shift+D, Shift+R, Shift+T | Go to the next warning, sound, door, room or stop |
| N, P, Space | Step along the route, step back, or walk it |
| H, L | Say all that's heard here, or listen to it |
| Delete, Ctrl+Z, Ctrl+K, ? | Remove, undo, find a command, and see all the keys |

Where things share a square, commands take the one that you went to by its key or its entry, and
otherwise the top one: a sound, then the stops from the latest back, then a door or a room. What you
went to stays chosen as it's carried, dragged or reordered, until the cursor leaves it or you click
it. The top one is taken once it's removed, or something new is put on its square, and Undo reverses
that too. Grabbing a thing that you came to by the arrows doesn't choose it.

If the entry that you last went to has gone, the key for the next one goes on from the nearest
earlier entry that's still there, or else from the top. A warning counts as gone if its steps
change, but not if only its cause does.

The level is saved in the browser. The File menu opens and downloads levels, and a text report. It
also brings back any of the last 20 levels that were replaced by a new one, the sample or a file.
Undo goes back 200 changes, and forgets them at a reload or when another tab changes the level.
In a name field, Ctrl+Z takes back only what was typed in that name since the cursor came to it.
Saving uses the browser's plain storage, so a browser that's killed can lose its last minute of
saves. If two tabs save at the same moment, the later one wins.

## How a level changes along the route

- A door starts open, closed or locked, and a sound starts on or off. A locked door passes sound as
  a closed one does, and D opens it. A sound that's off is heard nowhere.
- A stop can set any doors and sounds, with at most one change for each. Its changes take effect
  from the step after it's reached, until another stop alters them. They make one sentence, doors
  first, which ends the stop's entry and that step's description and passage.
- A change follows its stop and its door or sound through every edit, and is removed with either. A
  file with a change to a missing door or sound is refused.
- Each leg takes a shortest way that avoids the doors that are locked by then. The player can step
  out of a locked doorway. If only locks prevent a leg, its warning says so.
- Stops may share a square. One on the same square as the stop before it is reached at the same
  step, and its changes follow that one's. After you go to a stop, N and P go on from its step.
- Warnings go by what's heard at each step, as the level then stands.
- At a step, reached by N, P, Space or a warning, the drawing, H, Heard here and the headphones give
  the level as it is then. Otherwise they give the start. Edits to doors and sounds, and their
  entries, always concern the start. One master volume serves the whole walk.
- If an edit, an undo or a redo takes away your step, and the level there wasn't as at the start, it
  says "Back to the level at the start." before any news of the warnings. Reversing it on the spot
  gives you the step again. Another tab's edits aren't announced at all.

The ticket for this left four choices, which the owner has since agreed to:
- A sound comes "through locked door 4", as it does "through closed door 3".
- A step that reaches several stops names them all, as in "to stops 2 and 3".
- If you come to a stop's square by the arrows or a click, N and P go on from the first stop there.
- Adding a change for a door or a sound that the stop already changes replaces that change. A file
  with two for one thing at one stop is refused.

## How a sound ducks the others

- Any sound can have the switch "Ducks the others", whatever its role. It's off for new sounds, in
  the sample and in older levels, and stops don't alter it. Such a sound's entry has "Ducks the
  others." after its first sentence.
- Wherever a ducking sound is heard, even if it's drowned, every sound that doesn't duck is 10 dB
  softer. Ducking sounds never duck each other, and several together still take just 10 dB. One
  ducks nothing while it's off, or on squares that it's too soft ever to reach.
- A ducked sound keeps its direction, and isn't heard if it falls below 30 dB. Drowning, the
  warnings, the floor's colors and the headphones all go by the ducked levels.
- Every description of a ducked sound adds ", ducked", before any ", drowned by".
- A silent stretch blames ducking if, with nothing ducking, a landmark or a clue would be made out
  at one of its steps. Otherwise it gives the cause that those steps would have with nothing
  ducking. A missed clue blames ducking if it would then be heard on the route.
- Such a warning names every sound that ducks at the steps where ducking makes that difference, even
  from behind a shut door, in the text view's order.

Where the ticket for this left a choice:
- **A ducking sound ducks on every square where it would be heard with all the doors open,** even
  while a closed or locked door keeps it from being heard there. Otherwise closing that door would
  make the rest 10 dB louder, and closing a door never makes anything louder. So a sound can be
  "ducked" where no ducking sound is heard.
- The master volume is set as if nothing ducked, so the switch changes only the ducked sounds. The
  headphones squeeze levels above 60 dB, so a duck from 74 to 64 dB is a drop of 2 dB there.

## The rules that it keeps

The proofs are about what the page works out: which sounds are heard, how loudly and from where, the
route and the warnings. **Turning that into words, the drawing and sound in the headphones is only
tested,** unless a rule below says otherwise. The proofs also take on trust how much a sound loses
to distance, a turn and a door. Those amounts are tested against figures worked out by hand.

**At every step, you hear just what you would in a level built with its doors and sounds as they are
by then.**
- Proved: the level starts as it was built, and each stop makes its own changes and no others. What
  you hear at a step follows the rules below, for the level as the earlier stops left it. A sound
  that's off is heard nowhere.
- Only tested: that the drawing, H, Heard here and the headphones give that step's level while
  you're at it, and the start's otherwise.

**A sound from another room seems to come from the doorway it passes through.**
- Proved, on every square: a sound in your own room comes straight from its source. Any other takes
  the loudest way through the doors, and comes from the last doorway on that way. You hear it just
  if it's on and has 30 dB left, after any ducking.
- Only tested: rounding a direction to eight points, and that a way which goes back through the
  sound's own room is never louder.

**Wherever you hear a ducking sound, each sound that doesn't duck is exactly 10 dB softer than it
would otherwise be, and comes from the same direction.**
- Proved, on every square. A ducked sound is lost just if that takes it below 30 dB, and the ducking
  sounds themselves don't change.
- Proved: sounds are ducked just where a ducking sound would be heard with every door open. So one
  that you can't hear, behind a shut door, can still duck the rest, and add or remove a warning.
- In the headphones, a sound above 60 dB drops by less than 10 dB, and by as little as 2 dB.

**A level with no ducking sound has the warnings, report and headphone volumes that it had before
there was ducking.**
- Proved: while no ducking sound is on, nothing is turned down.
- Only tested: that the report and the volumes are the same as before, and that just for the sample.

**In the headphones, each sound is on the side that the page's words give.**
- At a step of the route, the listener faces as the player does, and elsewhere north. H gives
  compass points even on the route. A sound behind is played 100 cents flat.
- Only tested. Page tests compare what's sent to the headphones with the words, on generated levels.
  test/headphones.py measures what Chromium then puts out for each ear, in the sample, with a pure
  tone in place of each sound. test/closing.py measures a hum's pitch, ahead and behind.
- Not tested: the way from the browser to the device, and how long a change of volume or side takes.
  That each character plays its own sound is checked only for a clock and a fountain.

**Closing or locking a door makes nothing louder on any square, whether you do it or a stop does.**
- Proved: whatever you hear on a square afterward, you heard there before, at least as loudly. That
  holds even if the door shuts a ducking sound away, and for any stop that does nothing but shut
  doors. If you shut a door at the start, it holds at the start and after each stop.
- Proved: the edit that D makes on an open door closes it and alters nothing else, and a lower level
  never rounds to a higher figure.
- Only tested: that D and the switches make those edits, and that no sound's volume rises in the
  headphones. A loud level is played more softly as a whole, so that it never overloads them, and by
  the same amount whichever doors are closed and whichever sounds are off. One sound of 90 dB costs
  the rest 6 dB, and six together about 20 dB.
- Only tested: what each ear then gets, averaged over four seconds. All the loops are played in
  step, so a square plays the same every time. Two hums of one pitch add up, by 6 dB if they're
  equal, and other look-alikes have the same sound but their own timing or noise. test/closing.py
  measures that in Chromium, with three identical sounds of each character.
- Two sounds that overlap in pitch can still cancel each other very slightly, so shutting away a
  much softer one can add a trace. The worst pair of all adds 0.33 dB. Two
  sounds of one character at its usual pitch add under 0.1 dB.
- A sound can still become easier to make out, if what drowned it is shut away. And if it now comes
  by another doorway, it moves to that side, so one ear can get more of it.
- A lock can send the route another way, so a step with the same number may be on another square. If
  it takes away the step that you're at, the page gives the start again, and says so if
  that differs.

**Every object and warning on the drawing appears exactly once in the text view.**
- Proved: the list that both are made from has each room, door, sound, stop and warning exactly
  once, and nothing else. No fault has two warnings.
- Proved: each entry leads to its own thing's square. It rightly gives an object's column and row,
  how a door starts, and a warning's kind and steps. For a sound, it rightly gives the character,
  role and loudness, whether it ducks the others and whether it starts off.
- Only tested: that both views show that list, that nothing covers a stop's number, and the rest of
  an entry, such as names, a stop's step and changes, and the words of a warning's cause and
  advice.

**An edit changes only the thing that you chose, and what depends on it. A click with nothing in
hand changes nothing.**
- Only tested: that commands take the thing that you went to, through random edits of stops that
  share squares, and where each key for the next entry goes. Clicks and drags are tried in Chromium
  at random scrolls in four sizes of window, and so is Ctrl+Z in the name fields.
- Another tab doesn't say what it changed, so its things are known again by what they're like. One
  that it alters in the same edit as it removes another of that kind counts as gone.

**A warning blames ducking just when ducking is a cause.**
- Proved: ducking is found to be the cause just when, with nothing ducking, a step of the silent
  stretch would have something to steer by, or the missed clue would be heard. The sounds that are
  blamed are just those that duck at such steps. Otherwise a stretch is put down to the background
  just when a landmark or a clue would be heard in it with nothing ducking.
- Only tested: the words for each cause, and that following them helps. On generated levels, with
  and without ducking, "No landmark reaches here." is never said where taking away the background
  would help.

**The warnings are just those that the rules under "What the brief left open" give.**
- Proved: a sound is drowned just when another is loud enough there to drown it, and the loudest of
  those is blamed.
- Proved: silent stretches, drowned-out clues and look-alikes cover just the steps that their rules
  give. Each stretch is one warning, and they come in the route's order. A clue is missed just when
  there's a route and it's heard nowhere along it.
- Proved: if a level has a route and no warnings, the player gets to every stop, makes out a
  landmark or a clue at every step, and makes out each clue at some step.
- Only tested: the news of the warnings that follows an edit. It can tell of changes when there are
  none, as REVIEWS.md shows.

**A level with no route is never given the all-clear.**
- With no stops there are no warnings or flags. So W, the text view and the report say "Nothing is
  checked until there's a route." An edit that takes away the last stop ends with that too, in place
  of any news of the warnings. One stop is a route.
- Only tested: for each kind of edit that can take a stop, for each of the plan's keys, and as
  generated levels are taken apart.

**Making just one of two look-alike landmarks or clues background never removes or shortens their
warning.**
- Proved: a role changes nothing that's heard or made out on any square. And if the same is heard at
  each step, making one of the pair background takes no step out of their warning.
- Only tested: the two together, which also needs the route to stay the same.

**The route takes a shortest way between stops, and never steps into a door that's locked at the
time.**
- Proved: it goes a square at a time to each stop in turn, over floors and through doors that aren't
  locked by then, and no such walk between two stops is shorter. It ends early, with a warning, only
  if no such walk leads to the next stop. The warning blames locks just when there'd be a way
  without them.
- Only tested: which of several shortest ways it takes, and the way that the player faces at first.

**You can't make or open a level that breaks the rules for a layout.**
- Those rules are: it's within the limits, rooms have walls between them, and doors are in shared
  walls. Sounds and stops are where a player can stand, and no square has two doors or two sounds. A
  stop changes only doors and sounds that are there, and each at most once.
- Every edit, opened file and level read from the browser is checked. Proved: the check passes just
  the levels that keep those rules, and the sample and the empty level keep them.
- Only tested: that a good edit is accepted and does what it says, and that a stop's change keeps to
  its door or sound as others are removed.

**The walkthrough has each step exactly once.** That's proved. What it says of them is only tested.

Only tests show that the page doesn't crash or hang. Undo, saving, keeping replaced levels,
downloads and opening older levels are only tested too. The page has been run only in Chromium.
Nobody has yet tried it with a real screen reader, or judged its synthesized sounds by ear.

## What the brief left open

The acoustics are a planning model, like a game engine's, and not a simulation. There are no echoes.
The numbers are design choices, and haven't been tried with players.

- A square is one step. A sound loses 1 to 1.7 dB a step, more if it's high, and isn't heard below
  30 dB. Walls stop it.
- A doorway takes 2 dB, turning out of it up to 6 dB, and a closed door 10 to 24 dB more. A sound on
  a door is in both rooms, and so is a listener in a doorway, even if the door is closed.
- A sound is drowned by one that's 10 dB louder and overlaps it in pitch, or by any 20 dB louder.
  Each is weighed alone, so that a warning can always name a sound to change. A clue of 49 dB among
  eight fans that are each heard at 58 or 59 dB gets no warning, though together they'd be 18 dB
  louder.
- A sound is made out at a step if it's heard there and isn't drowned, whatever its role.
- A sound's role is landmark, clue or background. The player steers by the first two. Even one step
  where neither is made out is a silent stretch. A clue that's never heard gets a warning, as does a
  stop that can't be reached.
- Look-alikes have the same character, share half of the narrower pitch range, and are made out
  within three steps of each other. At least one is a landmark or a clue. The other can be
  background, since a player can't hear a role. Two background sounds are never look-alikes, since
  nobody steers by either. Two identical clocks that are made out more than three steps apart get no
  warning, though a player who's lost could still take one for the other.
- A pair of look-alikes gets one warning for each stretch, since the maker needs to know where. 24
  identical torches on a long route give 1,600 warnings, whose flags bury the drawing. An edit then
  takes 0.6 s, or 1.4 s with the walkthrough showing.
- The route takes a shortest way between stops. Closed doors shut again behind the player.
- Rooms are rectangles on a grid of 32 by 18. A level holds 24 rooms, 40 doors, 24 sounds and 16
  stops. What loses its floor or its wall is removed with it, and the page says so. At those limits
  an edit takes under 0.1 s, or about 0.25 s if every stop changes something. That rises to 0.5 s if
  nearly every sound ducks as well, and by about 0.1 s more if there's then a silent stretch or a
  missed clue. With 24 sounds playing, the first turn that puts them behind you takes about 0.3 s.

## The code

It's all in site/src. The first three rows have no vars or views.

| Part | Files |
|-|-|
| The level | grid, sound, plan, stages, changes, gesture, roster, sample, shelf |
| What's heard | acoustics, bearing, hearing, route, runs, warnings, causes, survey, marks, bookmark, shading, badges, mix, synth |
| Words | phrases, narration, deeds, entries, account, report |
| State | level, editor, building, walk, pointer, commands, filing, speaker, headphones, status |
| Views | app, and the files that it draws |

The longer rules are written out in ways, hearing_rules, ducking_rules, stage_rules, route_rules,
warning_rules, cause_rules and entry_rules, with more lemmas in site/src/proofs. generated.tests
makes levels of every shape for the slow models. In the code a `Change` is an edit, and what a stop
does is a `StopChange`. A `Thing` is a place in a list, so whatever has to outlast an edit keeps its
`Tag`.

It uses Stet's look, icons, dialog, menus, tabs, tooltips, shortcuts, range slider, sortable and
undo. These parts were left out:
- zoomable takes the arrows, plus, minus and dragging, which the cursor needs.
- toasts would be a second voice beside the one line that describes every move.
- data_table and tree_view can hide rows by paging, filtering or folding, and the text view has to
  show everything. Its entries are sentences, with no columns.
- panes fill a parent of fixed size, but this page has to become one column when it's narrow or
  magnified.
- combobox is for lists that are too long for a select. A stop picks from at most 64 doors and
  sounds, and a plain select already jumps to a name as it's typed.
- uploads is for sending files, and the one file here is read in the page.
