The clockmaker's house

Warnings (3)
A. Look-alike sounds. Steps 21 to 31, in Hall and Library. Hall clock and Mantel clock are both ticking at a similar pitch. Give one another character or pitch.
B. Silent stretch. Steps 34 to 36, in Passage. No landmark reaches here. Add one, or let one carry farther.
C. Drowned-out clue. Steps 48 to 50, in Workshop. Music box is lost under Bellows. Try another pitch, or even out their loudness.

Sounds (7)
Fountain. A splashing landmark sound, 56 dB, 500 Hz to 4 kHz. In Courtyard, column 6, row 4.
Hall clock. A ticking landmark sound, 50 dB, 1 kHz to 2 kHz. In Hall, column 18, row 3.
Mantel clock. A ticking landmark sound, 48 dB, 1 kHz to 2 kHz. In Library, column 26, row 3.
Fireplace. A crackling landmark sound, 48 dB, 1 kHz to 8 kHz. In Library, column 32, row 5.
Humming door. A humming landmark sound, 35 dB, 125 Hz to 250 Hz. In the doorway between Passage and Workshop, column 27, row 16.
Bellows. A whooshing landmark sound, 50 dB, 250 Hz to 1 kHz. In Workshop, column 22, row 14.
Music box. A chiming clue sound, 49 dB, 1 kHz to 2 kHz. In Vault, column 10, row 15.

Route (4)
Stop 1. The start. In Courtyard, column 3, row 9.
Stop 2. Reached at step 30. In Library, column 29, row 6.
Stop 3. Reached at step 40. In Passage, column 29, row 16.
Stop 4. Reached at step 59. In Vault, column 10, row 16.

Doors (5)
Door 1. Open, between Courtyard and Hall, column 11, row 6.
Door 2. Open, between Hall and Library, column 22, row 6.
Door 3. Closed, between Library and Passage, column 29, row 9.
Door 4. Closed, between Passage and Workshop, column 27, row 16.
Door 5. Open, between Workshop and Vault, column 15, row 16.

Rooms (6)
Courtyard. 10 by 10, from column 1, row 1 to column 10, row 10.
Hall. 10 by 7, from column 12, row 2 to column 21, row 8.
Library. 10 by 8, from column 23, row 1 to column 32, row 8.
Passage. 3 by 8, from column 28, row 10 to column 30, row 17.
Workshop. 11 by 7, from column 16, row 12 to column 26, row 18.
Vault. 8 by 6, from column 7, row 13 to column 14, row 18.

Walkthrough
Step 1. Start in Courtyard, facing north.
  Fountain ahead right, 48 dB.
Steps 2 to 4. Go north in Courtyard.
  Fountain ahead right, rising from 49 to 51 dB.
Steps 5 to 6. Turn right and go east in Courtyard.
  Fountain ahead left, rising from 52 to 53 dB.
Step 7. Go east in Courtyard.
  Fountain to the left, 53 dB.
Steps 8 to 11. Go east in Courtyard.
  Fountain behind left, fading from 53 to 50 dB.
  Hall clock ahead through door 1, rising from 31 to 36 dB, drowned by Fountain.
Step 12. Go east into the doorway between Courtyard and Hall.
  Fountain behind, 48 dB.
  Hall clock ahead left, 39 dB.
Steps 13 to 16. Go east in Hall.
  Fountain behind through door 1, fading from 45 to 40 dB.
  Hall clock ahead left, rising from 40 to 44 dB.
Step 17. Go east in Hall.
  Hall clock ahead left, 45 dB.
  Fountain behind through door 1, 39 dB.
  Mantel clock ahead through door 2, 30 dB, drowned by Hall clock.
Steps 18 to 19. Go east in Hall.
  Hall clock to the left, rising from 45 to 46 dB.
  Fountain behind through door 1, fading from 38 to 36 dB.
  Mantel clock ahead through door 2, rising from 32 to 33 dB, drowned by Hall clock.
Step 20. Go east in Hall.
  Hall clock to the left, 45 dB.
  Fountain behind through door 1, 35 dB, drowned by Hall clock.
  Mantel clock ahead through door 2, 35 dB, drowned by Hall clock.
Steps 21 to 22. Go east in Hall.
  Hall clock behind left, fading from 45 to 44 dB.
  Mantel clock ahead through door 2, rising from 36 to 37 dB.
  Fountain behind through door 1, fading from 33 to 32 dB, drowned by Hall clock.
Step 23. Go east into the doorway between Hall and Library.
  Hall clock behind left, 43 dB.
  Mantel clock ahead left, 41 dB.
  Fireplace ahead, 33 dB, drowned by Hall clock.
  Fountain behind through door 1, 30 dB, drowned by Hall clock.
Steps 24 to 25. Go east in Library.
  Mantel clock ahead left, rising from 42 to 43 dB.
  Hall clock behind through door 2, fading from 39 to 38 dB.
  Fireplace ahead, rising from 34 to 36 dB.
Steps 26 to 28. Go east in Library.
  Mantel clock to the left, rising from 43 to 44, then fading to 43 dB.
  Fireplace ahead, rising from 37 to 40 dB.
  Hall clock behind through door 2, fading from 37 to 34 dB.
Step 29. Go east in Library.
  Mantel clock behind left, 43 dB.
  Fireplace ahead, 42 dB.
  Hall clock behind through door 2, 32 dB, drowned by Mantel clock.
Step 30. Go east in Library, to stop 2.
  Fireplace ahead, 43 dB.
  Mantel clock behind left, 42 dB.
  Hall clock behind through door 2, 31 dB, drowned by Fireplace.
Step 31. Turn right and go south in Library.
  Fireplace behind left, 43 dB.
  Mantel clock behind right, 41 dB.
Step 32. Go south in Library.
  Fireplace behind left, 42 dB.
  Mantel clock behind right, 40 dB.
Step 33. Go south into the doorway between Library and Passage, opening the door.
  Fireplace behind left, 40 dB.
  Mantel clock behind right, 38 dB.
Steps 34 to 36. Go south in Passage.
  Silence.
Steps 37 to 39. Go south in Passage.
  Humming door ahead right, rising from 31 to 33 dB.
Step 40. Go south in Passage, to stop 3.
  Humming door to the right, 33 dB.
Step 41. Turn right and go west in Passage.
  Humming door ahead, 34 dB.
Step 42. Go west into the doorway between Passage and Workshop, opening the door.
  Bellows ahead, 43 dB.
  Humming door right here, 35 dB.
Steps 43 to 46. Go west in Workshop.
  Bellows ahead right, rising from 44 to 47 dB.
  Humming door behind, fading from 34 to 30 dB, drowned by Bellows.
Step 47. Go west in Workshop.
  Bellows to the right, 47 dB.
Steps 48 to 50. Go west in Workshop.
  Bellows behind right, fading from 47 to 45 dB.
  Music box ahead through door 5, rising from 31 to 34 dB, drowned by Bellows.
Step 51. Go west in Workshop.
  Bellows behind right, 44 dB.
  Music box ahead through door 5, 35 dB.
Steps 52 to 53. Go west in Workshop.
  Bellows behind, fading from 43 to 42 dB.
  Music box ahead through door 5, rising from 37 to 38 dB.
Step 54. Go west into the doorway between Workshop and Vault.
  Music box ahead, 42 dB.
  Bellows behind, 41 dB.
Steps 55 to 56. Go west in Vault.
  Music box ahead, rising from 43 to 44 dB.
  Bellows behind through door 5, fading from 37 to 36 dB.
Steps 57 to 58. Go west in Vault.
  Music box ahead right, rising from 46 to 47 dB.
  Bellows behind through door 5, fading from 35 to 33 dB, drowned by Music box.
Step 59. Go west in Vault, to stop 4.
  Music box to the right, 48 dB.
  Bellows behind through door 5, 32 dB, drowned by Music box.
