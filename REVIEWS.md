# Reviews

## 2027-01-08, at 9c260c5

There are two bugs, both small. I found no wrong level, direction or warning, and no panic.

### What I tried

All of it was on the built page, in Chromium.

- 120 generated levels with locks, ducking and changes at stops, against a model written apart from
  the page. The sounds at all 2,638 steps agreed, and so did the warnings about sound.
- 8,930 random keys, clicks and drags, in 47 runs. The drawing and the text view always listed the
  same things. Undoing everything, then redoing it and reloading, gave the same reports again.
- Files that were empty, cut short, doubled, nested, out of range or in UTF-16, and odd names.
- Replacing a level and bringing it back after a reload, a saved level cut short, and a second tab
  removing the sound that the first was renaming.
- Four levels with 24 sounds and 16 stops, with up to 4,426 steps and 1,870 warnings. The slowest
  edit took 0.9 s, or 3.6 s with the walkthrough showing.

### Bugs

**1. On a shared square, Delete can remove a stop that you didn't choose.** README.md says that
commands take the thing "that you went to by its key or its entry, and otherwise the top one", with
the latest stop on top. Each case starts from the sample. Undo brings the stop back.

- Press Shift+T four times and then T, which adds stop 5 on stop 4's square. Press Enter, Tab, Tab,
  Enter and Escape, so that stop 5 closes door 1. Choose Stop 4 in the text view, and press Delete.
  Press T, which says "Added stop 5 at column 10, row 16." Press Delete.
  - Right: "Removed Stop 5." The stop that you went to has gone, and the new one is on top.
  - Seen: "Removed Stop 4. That also removes 1 change." That's the stop that closes door 1. After
    the T, the fields were also "Changes at stop 4", so a change meant for the new stop goes there.
- Press Shift+T three times, G, Left 19 times and Enter, which carries stop 3 onto stop 4's square.
  Press Delete.
  - Right: "Removed Stop 3." That's the one that you went to by its key, and have just put down.
  - Seen: "Removed Stop 4."
- Add stop 5 on stop 4's square, with a change, and go to it by Shift+T. Move it up one place by its
  handle in the text view, so that it's now stop 4.
  - Right: the fields are "Changes at stop 4", for the stop that you went to.
  - Seen: "Changes at stop 5", which is the other stop.

**2. Removing a sound can announce changes to the warnings when there are none.** In the sample,
press O four times to go to Fireplace, and press Delete.
- Right: "Removed Fireplace." All three warnings read word for word as before, and other edits that
  leave them alone say nothing of them.
- Seen: "Removed Fireplace. Still 3 warnings, with changes." Someone who can't see the list has to
  go through it all, to look for a change that isn't there.

### For the owner to decide

README.md names each of these, so I don't count them as bugs. I tried them, and each could mislead a
maker. The first matters most.

1. **A sound that's never heard still ducks from behind a shut door, and can give a false
   all-clear.** Hall runs from column 1, row 1 to column 11, row 3, and Closet from column 1, row 5
   to column 11, row 7. The door at column 6, row 4 is locked throughout. In row 1 are two ticking
   landmarks, 1 kHz to 2 kHz: one of 50 dB at column 6, and one of 43 dB at column 11. Bird is
   chirping background of 52 dB, 2 kHz to 4 kHz, at column 6, row 5. The stops are in row 2, at
   columns 4 and 8. The clocks get a look-alike warning. Make Bird duck, and there are no warnings,
   though Bird is heard at no step. In another level, the same rule made a silent stretch of five
   steps. If your games duck only while the sound is heard, both answers are wrong for them. But to
   follow that, closing a door would have to be allowed to make the other sounds louder.
2. **In the headphones, a loud sound is ducked by less than 10 dB.** In the ticket's case 6, with
   both clues ducking, the words take Engine from 74 to 64 dB, and its volume falls by 2 dB. The
   ticket says "exactly 10 dB softer". Those 2 dB are all that tell three warnings from none.
3. **A silent stretch that ducking causes doesn't say so.** In the ticket's case 5 it says "No
   landmark reaches here. Add one, or let one carry farther." Fountain does reach, and Radio, which
   takes it away, isn't named.
4. **Several sounds never add up to drown a clue.** A clue of 49 dB, ringed by eight fans of 60 dB
   that overlap it in pitch, gets the all-clear.
5. **Identical landmarks that are made out more than three steps apart get no warning.** Two clocks
   of 48 dB at the ends of a hall 32 squares long, with a hum between them, get the all-clear.
