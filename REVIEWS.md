# Reviews

## 2027-01-08, at 9c260c5

There are two bugs, both small. I found no wrong level, direction or warning, and no panic.

### What I tried

All of it was on the built page, in Chromium.

- 120 generated levels with locks, ducking and changes at stops, against a model written apart from
  the page. The sounds at all 2,638 steps agreed, and so did the warnings about sound.
- 8,930 random keys, clicks and drags, in 47 runs. The drawing and the text view always listed the
  same things. Undoing everything, then redoing it and reloading, gave the same reports again.
- Files that were empty, cut short, doubled, nested, out of range or in UTF-16, and odd names.
- Replacing a level and bringing it back after a reload, a saved level cut short, and a second tab
  removing the sound that the first was renaming.
- Four levels with 24 sounds and 16 stops, with up to 4,426 steps and 1,870 warnings. The slowest
  edit took 0.9 s, or 3.6 s with the walkthrough showing.

### Bugs

**1. On a shared square, Delete can remove a stop that you didn't choose.** README.md says that
commands take the thing "that you went to by its key or its entry, and otherwise the top one", with
the latest stop on top. Each case starts from the sample. Undo brings the stop back.

- Press Shift+T four times and then T, which adds stop 5 on stop 4's square. Press Enter, Tab, Tab,
  Enter and Escape, so that stop 5 closes door 1. Choose Stop 4 in the text view, and press Delete.
  Press T, which says "Added stop 5 at column 10, row 16." Press Delete.
  - Right: "Removed Stop 5." The stop that you went to has gone, and the new one is on top.
  - Seen: "Removed Stop 4. That also removes 1 change." That's the stop that closes door 1. After
    the T, the fields were also "Changes at stop 4", so a change meant for the new stop goes there.
- Press Shift+T three times, G, Left 19 times and Enter, which carries stop 3 onto stop 4's square.
  Press Delete.
  - Right: "Removed Stop 3." That's the one that you went to by its key, and have just put down.
  - Seen: "Removed Stop 4."
- Add stop 5 on stop 4's square, with a change, and go to it by Shift+T. Move it up one place by its
  handle in the text view, so that it's now stop 4.
  - Right: the fields are "Changes at stop 4", for the stop that you went to.
  - Seen: "Changes at stop 5", which is the other stop.

**2. Removing a sound can announce changes to the warnings when there are none.** In the sample,
press O four times to go to Fireplace, and press Delete.
- Right: "Removed Fireplace." All three warnings read word for word as before, and other edits that
  leave them alone say nothing of them.
- Seen: "Removed Fireplace. Still 3 warnings, with changes." Someone who can't see the list has to
  go through it all, to look for a change that isn't there.

### For the owner to decide

README.md names each of these, so I don't count them as bugs. I tried them, and each could mislead a
maker. The first matters most.

1. **A sound that's never heard still ducks from behind a shut door, and can give a false
   all-clear.** Hall runs from column 1, row 1 to column 11, row 3, and Closet from column 1, row 5
   to column 11, row 7. The door at column 6, row 4 is locked throughout. In row 1 are two ticking
   landmarks, 1 kHz to 2 kHz: one of 50 dB at column 6, and one of 43 dB at column 11. Bird is
   chirping background of 52 dB, 2 kHz to 4 kHz, at column 6, row 5. The stops are in row 2, at
   columns 4 and 8. The clocks get a look-alike warning. Make Bird duck, and there are no warnings,
   though Bird is heard at no step. In another level, the same rule made a silent stretch of five
   steps. If your games duck only while the sound is heard, both answers are wrong for them. But to
   follow that, closing a door would have to be allowed to make the other sounds louder.
2. **In the headphones, a loud sound is ducked by less than 10 dB.** In the ticket's case 6, with
   both clues ducking, the words take Engine from 74 to 64 dB, and its volume falls by 2 dB. The
   ticket says "exactly 10 dB softer". Those 2 dB are all that tell three warnings from none.
3. **A silent stretch that ducking causes doesn't say so.** In the ticket's case 5 it says "No
   landmark reaches here. Add one, or let one carry farther." Fountain does reach, and Radio, which
   takes it away, isn't named.
4. **Several sounds never add up to drown a clue.** A clue of 49 dB, ringed by eight fans of 60 dB
   that overlap it in pitch, gets the all-clear.
5. **Identical landmarks that are made out more than three steps apart get no warning.** Two clocks
   of 48 dB at the ends of a hall 32 squares long, with a hum between them, get the all-clear.

## 2027-01-08, a second look, at 184214e

There are six more bugs. The first changes a level unasked, the second breaks SPEC.md's rule for
closing a door, and the rest are small. I found no panic. The two bugs above are still open.

### What I tried

All of it was on the built page, in Chromium, and in places that the review above didn't name.

- The mouse, in eight sizes of window, with the page scrolled and not. Drags that were canceled or
  let go outside the plan, and the pitch slider.
- What comes out for each ear, with the page's own sounds in place of test tones: each character at
  three pitches, and pairs of sounds together. Listening to 24 sounds, whose slowest key took 0.5 s.
- The browser's own undo in the name fields, keys as French, German, Swiss and Russian keyboards
  send them, Caps Lock, names in other alphabets, high contrast and magnification.
- 2,329 random keys in the fields, the stops' handles and the command palette, while the saved level
  was changed from outside. Nothing crashed, and the drawing and the text view agreed.
- Coming back by the Back button to a level that had since changed, full storage, and editing over
  a saved level that couldn't be read. None of them lost work without a warning.

### Bugs

**1. Once the page is scrolled, a plain click can move a thing, and remove doors and sounds.** On a
laptop, a sound's lower fields are out of sight until you scroll. The drawing then jumps as the
button goes down, and if the mouse slips by one pixel before it comes up, that's taken for a drag.
Each click below slips one pixel sideways, within its square. Undo mends each, if you notice.

- In a window with 1366 by 650 pixels for the page, open the sample. Press O, and scroll to the
  bottom. Click stop 3.
  - Right: the cursor goes there and the level stays as it is, as happens in a tall window.
  - Seen: "Moved Stop 3 4 north."
- In the same window, press O, Enter and Tab seven times, which scrolls by itself. Click Music box.
  - Seen: "Moved Music box 5 north. 4 warnings, up from 3."
- At 1440 by 790, West runs from column 3, row 8 to column 10, row 14, and East from column 12,
  row 8 to column 20, row 14. A humming door is at column 11, row 14, and a fountain at column 5,
  row 10. Click the fountain, scroll to the bottom, and click East's floor at column 15, row 11.
  - Seen: "Moved East 3 north. That also removes 1 door and 1 sound."

In the sample, such clicks also moved doors and added a room.

**2. Closing a door can make the headphones louder, when two hums have the same pitch.** North runs
from column 1, row 1 to column 5, row 3, and South from column 1, row 5 to column 5, row 9. The door
is at column 3, row 4. Two humming background sounds, 125 Hz to 250 Hz, are in column 3: one of
52 dB in row 1, and one of 46 dB in row 5. At column 3, row 8, press L. Both are to the north, at 42
and 43 dB. Press Up four times, D, and Down four times, which leaves just the near one.
- Right: it's no louder than before. SPEC.md says "Closing a door never makes anything louder", and
  no sound has moved to another side, which is the exception that README.md gives.
- Seen: in 14 of 20 tries, both ears got 1.2 to 1.4 dB more with the door closed. The two hums
  together had been softer than the near one alone. In the other six, they got 3.5 to 5.1 dB less.
  So the same square of the same level also plays up to 6.5 dB louder or softer from one press of L
  to the next. The words were right every time.

**3. Ctrl+Z in one room's name can add another room's old name to it.** In the sample, press Shift+R
twice, Enter, Ctrl+A, Delete and Escape, which clears Hall's name. Press Shift+R, Enter and Ctrl+Z.
- Right: Hall gets its name back, or nothing happens. Library was never edited.
- Seen: "Named the room LibraryHall." Hall stays unnamed. If Hall was given the name Foyer, five
  presses say "Nothing changed." and the sixth does the same damage, which a reload keeps.

**4. After you mend a warning or remove a sound, the key for the next one skips one.** It comes
round again only after all the others. Each case starts from the sample.
- Press W, Up three times, Left twice, Enter, Tab, Down and Escape, which makes Hall clock hum and
  mends the first warning. Press W.
  - Right: the silent stretch at steps 34 to 36, which is the next warning.
  - Seen: "B. Drowned-out clue. Steps 48 to 50".
- Press O, Delete and O. Right: Hall clock. Seen: Mantel clock.

**5. A drag takes the top thing on a square, and not the one that you went to.** Help says that you
can drag anything, and that to move a thing that's underneath, you first go to it by its key or its
entry. In the sample, press O and T, and Shift+T five times to go to stop 5, under Fountain. Drag
that square two to the east.
- Right: "Moved Stop 5 2 east."
- Seen: "Moved Fountain 2 east." Door 4 can't be dragged from under its hum either.

**6. The drawing cuts a long name to half as many letters if it's in Russian.** Give two rooms, five
squares wide, the 16-letter names "Entrance hall xx" and "Прихожая большая".
- Right: about 13 letters of each.
- Seen: "Entrance hall…" and "Прихож…". Sounds' names are cut short too. The text view isn't.

### For the owner to decide

1. **The walk is far too fast to be spoken.** README.md says that nobody has tried a screen reader.
   Space gives a new step every 0.65 s, and the sample's usual step has 21 words. That's 1,346 words
   in 38 s, or about 2,100 a minute. There's no setting for the pace, though N and P go at your own.
2. **When the page is magnified, the cursor and its description are out of sight.** At 960 by 470,
   which is about 200% on a full HD screen, the line that describes each move starts 180 pixels
   below the window. Press Down 13 times, or W three times, and the cursor is below it too. The page
   doesn't scroll to follow, and the arrows that would scroll it belong to the plan.
