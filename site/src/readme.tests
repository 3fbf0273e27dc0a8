// README.md's worked example, and the news of the warnings that its limits quote.
import test_tabs { css, open_tab }
import ./page_helpers { keys, said, warnings_in_short }

with test_tabs

test "the example finds the sample's silent stretch, and mends it" {
  tab = open_tab("/")
  keys(tab, "w w")
  expect said(tab)
    == "B. Silent stretch. Steps 34 to 36, in Passage. No landmark reaches here. Add one, or let one carry farther."
  keys(tab, "n n n")
  expect said(tab) == "Step 37 of 59. Go south in Passage. Humming door ahead right, 31 dB."
  keys(tab, "o o o o o")
  expect said(tab)
    == "Humming door. A humming landmark sound, 35 dB, 125 Hz to 250 Hz. In the doorway between Passage and Workshop, column 27, row 16."
  keys(tab, "+ + +")
  expect said(tab)
    == "Made Humming door a humming landmark sound, 38 dB, 125 Hz to 250 Hz. 2 warnings, down from 3."
  expect warnings_in_short(tab)
    == ["A. Look-alike sounds Steps 21 to 31", "B. Drowned-out clue Steps 48 to 50"]
}

// A warning names a sound by its place in the list, so Music box's warning seems to have changed.
test "removing Fireplace tells of changes to the warnings, though they read as before" {
  tab = open_tab("/")
  before = tab.texts(css("#text-warnings .entry"))
  keys(tab, "o o o o delete")
  expect said(tab) == "Removed Fireplace. Still 3 warnings, with changes."
  expect tab.texts(css("#text-warnings .entry")) == before
}
