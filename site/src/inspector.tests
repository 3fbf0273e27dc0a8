import test_tabs { BrowserTab, css, open_tab }
import ./page_helpers { expect_text_matches_drawing, keys, said }

with test_tabs

fn warnings(tab: BrowserTab) -> List<Text> { tab.texts(css("#text-warnings strong")) }

test "each of the sample's warnings is mended by following its advice" {
  tab = open_tab("/")
  keys(tab, "o o")
  tab.type("Character", "chirping")
  expect warnings(tab) == ["A. Silent stretch", "B. Drowned-out clue"]
  keys(tab, "escape o o o")
  tab.type("Loudness", "40")
  expect warnings(tab) == ["A. Drowned-out clue"]
  keys(tab, "escape o")
  tab.type("Highest pitch", "3")
  expect said(tab)
    == "Made Bellows a whooshing landmark sound, 50 dB, 250 Hz to 500 Hz. No warnings are left."
  expect_text_matches_drawing(tab)
  keys(tab, "ctrl+z")
  expect tab.value("Highest pitch") == "4" and warnings(tab).size == 1
}

test "a landmark that's made background leaves a silent stretch" {
  tab = open_tab("/")
  keys(tab, "o")
  tab.type("Role", "background")
  expect warnings(tab)[0] == "A. Silent stretch"
}

test "a name is kept without Enter, and is undone in one go" {
  tab = open_tab("/")
  keys(tab, "enter")
  expect tab.is_focused("Name")
  tab.type("Name", "")
  expect tab.texts(css("#text-rooms strong"))[1] == "Unnamed room"
  tab.type("Name", "Great hall")
  tab.click(css("#text-rooms li:first-child button"))
  expect tab.value("Name") == "Courtyard"
  expect tab.texts(css("#text-rooms strong"))[..2] == ["Courtyard", "Great hall"]
  tab.click("Undo")
  expect tab.texts(css("#text-rooms strong"))[1] == "Hall" and tab.is_disabled("Undo")
}

test "closing a door with its switch takes the fountain out of earshot" {
  tab = open_tab("/")
  keys(tab, "shift+d right h")
  expect said(tab).contains("Fountain to the west through door 1, 45 dB.")
  keys(tab, "left")
  tab.click("Open")
  keys(tab, "escape right h")
  expect said(tab) == "Column 12, row 6. Hall clock to the northeast, 40 dB."
}

test "the stops can be put in another order by keyboard" {
  set_time_limit(120s)
  tab = open_tab("/")
  tab.focus(css("#text-stops li:first-child button:not(.entry)"))
  keys(tab, "space down space")
  expect tab.texts(css("#text-stops .entry small"))[..2] == [
    "The start. In Library, column 29, row 6.",
    "Reached at step 30. In Courtyard, column 3, row 9.",
  ]
}
