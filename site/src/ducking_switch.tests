// A sound's switch for ducking the others, and what the page then says and shows.
import test_tabs { BrowserTab, css, open_tab }
import ./helpers { sample_report, three_rooms, with_duckers }
import ./page_helpers {
  choose_in_file_menu, downloaded_level, downloaded_report, go_to_entry, go_to_stop, keys,
  open_level, open_level_file, said, saved_level, warnings_in_short,
}
import ./proofreading { expect_text_matches_drawing }
import ./sample

with test_tabs

// The sample, once Music box has been made to duck by keyboard. The switch still has the focus.
fn duck_with_music_box() -> BrowserTab {
  tab = open_tab("/")
  keys(tab, "o o o o o o o enter tab tab tab tab tab tab tab space")
  tab
}

test "the switch is reached by Enter, and shows in the sound's entry" {
  tab = duck_with_music_box()
  expect said(tab) == "Made Music box duck the others. 2 warnings, down from 3."
  expect tab.is_focused("Ducks the others") and tab.is_checked("Ducks the others")
  expect saved_level(tab) == with_duckers(sample.clockmakers_house(), [6])
  expect tab.texts(css("#text-sounds small")).last()
    == "A chiming clue sound, 49 dB, 1 kHz to 2 kHz. Ducks the others. In Vault, column 10, row 15."
  expect_text_matches_drawing(tab)
  keys(tab, "space")
  expect said(tab) == "Made Music box stop ducking the others. 3 warnings, up from 2."
  expect saved_level(tab) == sample.clockmakers_house()
  expect downloaded_report(tab) == sample_report.utf8_lossy()
}

test "it's off in the sample and for a new sound, and outlasts the sound's other edits" {
  expect sample.clockmakers_house().sounds.all(sound => not sound.ducks_others)
  tab = open_level(three_rooms())
  keys(tab, "2 enter")
  expect not tab.is_checked("Ducks the others")
  tab.click("Ducks the others")
  tab.type("Role", "background")
  tab.click("On at the start")
  keys(tab, "escape + g left enter")
  expect tab.texts(css("#text-sounds small")).last()
    == "A ticking background sound, 51 dB, 1 kHz to 2 kHz. Ducks the others. In East, column 14, row 4. Off at the start."
}

test "it's undone and redone, and kept by a reload and in a downloaded level" {
  ducking = with_duckers(sample.clockmakers_house(), [6])
  tab = duck_with_music_box()
  keys(tab, "escape ctrl+z")
  expect said(tab) == "Undone: Made Music box duck the others."
  expect saved_level(tab) == sample.clockmakers_house() and not tab.is_checked("Ducks the others")
  expect warnings_in_short(tab).size == 3
  keys(tab, "ctrl+shift+z")
  expect warnings_in_short(tab)
    == ["A. Look-alike sounds Steps 21 to 31", "B. Silent stretch Steps 34 to 36"]
  expect saved_level(tab) == ducking and tab.is_checked("Ducks the others")
  tab.reload()
  keys(tab, "o o o o o o o")
  expect tab.is_checked("Ducks the others")
  file = downloaded_level(tab)
  choose_in_file_menu(tab, "New empty level")
  open_level_file(tab, file)
  expect saved_level(tab) == ducking
}

// Goes from Bellows, in column 22, to that column of row 14.
fn go_west_of_bellows(tab: BrowserTab, column: Int) {
  go_to_entry(tab, "sounds", 6)
  for _ in column..22 { keys(tab, "left") }
}

test "the cursor, H and Heard here say that a sound is ducked" {
  tab = duck_with_music_box()
  go_west_of_bellows(tab, 18)
  expect said(tab) == "Column 18, row 14. Workshop. Steer by Bellows to the east, 35 dB, ducked."
  keys(tab, "h")
  expect said(tab)
    == "Column 18, row 14. Bellows to the east, 35 dB, ducked. Music box to the southwest through door 5, 32 dB."
  expect tab.texts(css(".ears li"))
    == ["Bellows 35 dB to the east, ducked", "Music box 32 dB to the southwest through door 5"]
  keys(tab, "right right right h")
  expect said(tab) == "Column 21, row 14. Bellows to the east, 49 dB."
}

test "a step and its passage say so too, before what drowns the sound" {
  tab = duck_with_music_box()
  go_to_stop(tab, 4)
  keys(tab, "p p p p p")
  expect said(tab).starts_with("Step 54 of 59.")
  expect said(tab).ends_with(" Bellows behind, 31 dB, ducked, drowned by Music box.")
  expect tab.texts(css(".ears li")).last() == "Bellows 31 dB behind, ducked, drowned by Music box"
  tab.click("Walkthrough")
  expect tab.texts(css("#walkthrough li")).any(passage => {
    passage.starts_with("Steps 48 to 51") and passage.contains("fading from 37 to 34 dB, ducked.")
  })
}

test "closing the door on the music box doesn't turn the bellows up" {
  tab = duck_with_music_box()
  go_to_entry(tab, "doors", 5)
  keys(tab, "d")
  go_west_of_bellows(tab, 18)
  keys(tab, "h")
  expect said(tab) == "Column 18, row 14. Bellows to the east, 35 dB, ducked."
}
