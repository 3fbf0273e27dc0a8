// A sound's switch for ducking the others, and what the page then says and shows.
import test_tabs { BrowserTab, css, open_tab }
import ./helpers { three_rooms, with_duckers }
import ./page_helpers { keys, open_level, said, saved_level }
import ./plan { Plan }
import ./proofreading { expect_text_matches_drawing }
import ./sample

with test_tabs

// The sample, once Music box has been made to duck by keyboard. The switch still has the focus.
fn duck_with_music_box() -> BrowserTab {
  tab = open_tab("/")
  keys(tab, "o o o o o o o enter tab tab tab tab tab tab tab space")
  tab
}

test "the switch is reached by Enter, and shows in the sound's entry" {
  tab = duck_with_music_box()
  expect said(tab).starts_with("Made Music box duck the others.")
  expect tab.is_focused("Ducks the others") and tab.is_checked("Ducks the others")
  expect saved_level(tab) == with_duckers(sample.clockmakers_house(), [6])
  expect tab.texts(css("#text-sounds small")).last()
    == "A chiming clue sound, 49 dB, 1 kHz to 2 kHz. Ducks the others. In Vault, column 10, row 15."
  expect_text_matches_drawing(tab)
  keys(tab, "space")
  expect said(tab).starts_with("Made Music box stop ducking the others.")
  expect saved_level(tab) == sample.clockmakers_house()
}

test "it's off in the sample and for a new sound, and outlasts the sound's other edits" {
  expect sample.clockmakers_house().sounds.all(sound => not sound.ducks_others)
  tab = open_level(three_rooms())
  keys(tab, "2 enter")
  expect not tab.is_checked("Ducks the others")
  tab.click("Ducks the others")
  tab.type("Role", "background")
  tab.click("On at the start")
  keys(tab, "escape + g left enter")
  expect tab.texts(css("#text-sounds small")).last()
    == "A ticking background sound, 51 dB, 1 kHz to 2 kHz. Ducks the others. In East, column 14, row 4. Off at the start."
}

test "it's undone and redone, and kept by a reload and in a downloaded level" {
  ducking = with_duckers(sample.clockmakers_house(), [6])
  tab = duck_with_music_box()
  keys(tab, "escape ctrl+z")
  expect said(tab) == "Undone: Made Music box duck the others."
  expect saved_level(tab) == sample.clockmakers_house() and not tab.is_checked("Ducks the others")
  keys(tab, "ctrl+shift+z")
  expect saved_level(tab) == ducking and tab.is_checked("Ducks the others")
  tab.reload()
  keys(tab, "o o o o o o o")
  expect tab.is_checked("Ducks the others")
  for item in ["Download the level", "New empty level", "Open a level file"] {
    tab.click("File")
    tab.click(item)
  }

  tab.add_file("level.json", "application/json", tab.downloads()[0].body)
  tab.type("Level file", "level.json")
  expect saved_level(tab) == ducking
}
