import test_tabs { css, open_tab }
import ./page_helpers { go_to_entry, keys, said }

with test_tabs

test "each move says where the cursor is and what's there" {
  tab = open_tab("/")
  keys(tab, "up")

  // The clock is 50 dB, and loses 1.45 dB in each of three steps.
  expect said(tab) == "Column 15, row 3. Hall. Steer by Hall clock to the east, 46 dB."
  keys(tab, "shift+right")
  expect said(tab) == "Column 18, row 3. Hall clock. Hall. Steer by Hall clock right here, 50 dB."
  keys(tab, "shift+right")
  expect said(tab) == "Column 22, row 3. Wall between Hall and Library. A door fits here."
  keys(tab, "shift+down")
  expect said(tab).starts_with("Column 22, row 6. Door 2, open, between Hall and Library.")
  keys(tab, "left shift+down down")
  expect said(tab) == "Column 21, row 10. Open ground."
  keys(tab, "up up shift+up")
  expect said(tab) == "Column 21, row 1. Wall of Hall."
  keys(tab, "up")
  expect said(tab) == "Column 21, row 1. This is the north edge of the plan."
}

test "the fountain is due west, but is heard and drawn from the doorway to the southwest" {
  tab = open_tab("/")
  keys(tab, "h")

  // That's 56 dB, less 7.8 to the door, 2 at it, 6.5 from it and 2 for the bend.
  expect said(tab)
    == "Column 15, row 4. Hall clock to the east, 45 dB. Fountain to the southwest through door 1, 38 dB."
  expect tab.attribute(css(".ray.splashing"), "points") == "155,45 115,65 65,45"
}

test "an entry takes the cursor and the focus to its square" {
  tab = open_tab("/")
  go_to_entry(tab, "doors", 3)
  expect tab.attribute(css(".cursor"), "transform") == "translate(295 95)"
  keys(tab, "down")
  expect said(tab) == "Column 29, row 10. Passage. No landmark to steer by."
}
