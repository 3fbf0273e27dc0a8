import test_tabs { BrowserTab, css, open_tab }
import ./page_helpers { go_to_entry, keys, said }
import ./proofreading { expect_text_matches_drawing }

with test_tabs

fn warnings(tab: BrowserTab) -> List<Text> { tab.texts(css("#text-warnings strong")) }

test "each of the sample's warnings is mended by following its advice" {
  tab = open_tab("/")
  keys(tab, "o o")
  tab.type("Character", "chirping")
  expect warnings(tab) == ["A. Silent stretch", "B. Drowned-out clue"]
  keys(tab, "escape o o o")
  tab.type("Loudness", "40")
  expect warnings(tab) == ["A. Drowned-out clue"]
  keys(tab, "escape o")
  tab.type("Highest pitch", "3")
  expect said(tab)
    == "Made Bellows a whooshing landmark sound, 50 dB, 250 Hz to 500 Hz. No warnings are left."
  expect_text_matches_drawing(tab)
  keys(tab, "ctrl+z")
  expect tab.value("Highest pitch") == "4" and warnings(tab).size == 1
}

test "a landmark that's made background leaves a silent stretch" {
  tab = open_tab("/")
  keys(tab, "o")
  tab.type("Role", "background")
  expect warnings(tab)[0] == "A. Silent stretch"
}

test "the sample's clocks are look-alikes until both are background" {
  tab = open_tab("/")
  keys(tab, "o o o")
  tab.type("Role", "background")
  expect said(tab) == "Made Mantel clock a ticking background sound, 48 dB, 1 kHz to 2 kHz."
  expect tab.texts(css("#text-warnings .entry")) == [
    "A. Look-alike sounds Steps 21 to 31, in Hall and Library. Hall clock and Mantel clock are both ticking at a similar pitch. Give one another character or pitch.",
    "B. Silent stretch Steps 34 to 36, in Passage. No landmark reaches here. Add one, or let one carry farther.",
    "C. Drowned-out clue Steps 48 to 50, in Workshop. Music box is lost under Bellows. Try another pitch, or even out their loudness.",
  ]
  expect_text_matches_drawing(tab)
  go_to_entry(tab, "sounds", 2)
  tab.type("Role", "background")
  expect warnings(tab) == ["A. Silent stretch", "B. Silent stretch", "C. Drowned-out clue"]
  expect tab.texts(css("#text-warnings .entry small")).map(detail => Text(detail.cut(',').0))
    == ["Steps 20 to 23", "Steps 34 to 36", "Steps 48 to 50"]
  expect_text_matches_drawing(tab)
}

test "a name is kept without Enter, and is undone in one go" {
  tab = open_tab("/")
  keys(tab, "enter")
  expect tab.is_focused("Name")
  tab.type("Name", "")
  expect tab.texts(css("#text-rooms strong"))[1] == "Unnamed room"
  tab.type("Name", "Great hall")
  go_to_entry(tab, "rooms", 1)
  expect tab.value("Name") == "Courtyard"
  expect tab.texts(css("#text-rooms strong"))[..2] == ["Courtyard", "Great hall"]
  tab.click("Undo")
  expect tab.texts(css("#text-rooms strong"))[1] == "Hall" and tab.is_disabled("Undo")
}

test "closing a door with its switch takes the fountain out of earshot" {
  tab = open_tab("/")
  keys(tab, "shift+d right h")
  expect said(tab).contains("Fountain to the west through door 1, 45 dB.")
  keys(tab, "left")
  tab.click("Open")
  keys(tab, "escape right h")
  expect said(tab) == "Column 12, row 6. Hall clock to the northeast, 40 dB."
}
