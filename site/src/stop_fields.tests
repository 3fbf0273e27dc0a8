import test_tabs { BrowserTab, css, open_tab }
import ./helpers { at, fetch_and_return, room, stop_at }
import ./page_helpers {
  downloaded_level, go_to_entry, go_to_stop, keys, open_in_chromium, open_level, open_level_file,
  remove_entry, said, saved_level, warnings_in_short,
}
import ./proofreading { expect_text_matches_drawing, expect_text_matches_level }

with test_tabs

fn add_change(tab: BrowserTab, subject: Str, state: Str) {
  tab.type("Add a change to", subject)
  tab.type("Becomes", state)
  tab.click("Add change")
}

fn stop_entry(tab: BrowserTab, number: Int) -> Text { tab.texts(css("#text-stops small"))[number] }

test "a stop's changes are added, altered and removed, and each edit is described and undone" {
  tab = open_tab("/")
  keys(tab, "shift+t t")
  go_to_stop(tab, 4)
  keys(tab, "enter")
  expect tab.is_focused("Add a change to")
  add_change(tab, "Music box", "off")
  expect said(tab) == "Made stop 4 turn Music box off. 5 warnings, down from 6."
  add_change(tab, "Door 5", "closed")
  expect said(tab) == "Made stop 4 close door 5. 6 warnings, up from 5."
  expect saved_level(tab) == fetch_and_return()
  expect tab.texts(css(".inspector li span:first-child")) == ["Door 5", "Music box"]
  expect_text_matches_drawing(tab)
  tab.type("Door 5 becomes", "locked")
  tab.focus("Remove the change to Music box")
  expect said(tab).starts_with("Made stop 4 lock door 5.")
  expect warnings_in_short(tab).last()
    == "D. No way through Locked doors bar every way from stop 4 to stop 5"
  keys(tab, "enter")
  expect said(tab) == "Removed stop 4's change to Music box." and tab.is_focused("Add a change to")
  expect stop_entry(tab, 4).ends_with("row 16. Then door 5 is locked.")
  keys(tab, "escape ctrl+z ctrl+z")
  expect said(tab) == "Undone: Made stop 4 lock door 5." and saved_level(tab) == fetch_and_return()
  expect tab.texts(css(".inspector li option:checked")) == ["closed", "off"]
}

test "a change can set a door as it already is, and a second for that door takes its place" {
  tab = open_tab("/")
  keys(tab, "shift+t enter")
  add_change(tab, "Door 1", "open")
  expect said(tab) == "Made stop 1 open door 1."
  add_change(tab, "Door 1", "open")
  expect said(tab) == "Nothing changed."
  add_change(tab, "Door 1", "closed")
  add_change(tab, "Bellows", "on")
  add_change(tab, "Fountain", "on")
  expect stop_entry(tab, 1)
    == "The start. In Courtyard, column 3, row 9. Then door 1 is closed, Fountain is on and Bellows is on."
  keys(tab, "escape n p")
  expect said(tab).starts_with("Step 1 of 59.") and said(tab).ends_with("and Bellows is on.")
}

test "a change is added with the keys alone, in a real browser" {
  tab = open_in_chromium()
  keys(tab, "shift+t enter down tab down tab enter")
  expect said(tab).starts_with("Made stop 1 lock door 2.")
  keys(tab, "tab up")
  expect said(tab).starts_with("Made stop 1 close door 2.")
  keys(tab, "tab space")
  expect said(tab).starts_with("Removed stop 1's change to door 2.")
  keys(tab, "escape")
  expect tab.is_focused(css("#plan"))
}

test "with no doors or sounds, Enter on a stop says that there's nothing to change" {
  yard = room("Yard", at(1, 1), at(5, 5))
  tab = open_level(Plan { ..Plan(), rooms: [yard], stops: [stop_at(2, 2)] })
  keys(tab, "shift+t enter")
  expect tab.is_focused(css("p", text: "Stop 1 has no doors or sounds to change yet."))
}

test "a change outlasts the edits round it, and goes with its sound or its stop" {
  tab = open_level(fetch_and_return())
  for section in ["sounds", "doors"] {
    remove_entry(tab, section, 1)
    expect not said(tab).contains("also removes")
  }

  go_to_entry(tab, "sounds", 6)
  tab.type("Name", "Locket")
  entry = "Not reached. In Vault, column 10, row 16. Then door 4 is closed and Locket is off."
  expect stop_entry(tab, 4) == entry
  keys(tab, "escape delete")
  expect said(tab) == "Removed Locket. That also removes 1 change. 2 warnings, down from 3."
  expect stop_entry(tab, 4).ends_with("row 16. Then door 4 is closed.")
  keys(tab, "ctrl+z")
  expect stop_entry(tab, 4) == entry
  tab.reload()
  expect stop_entry(tab, 4) == entry
  other = open_tab("/", browser: "other")
  open_level_file(other, downloaded_level(tab))
  expect stop_entry(other, 4) == entry
  go_to_stop(tab, 4)
  keys(tab, "delete")
  expect said(tab).starts_with("Removed Stop 4. That also removes 2 changes.")
  keys(tab, "ctrl+z left delete")
  expect said(tab)
    .starts_with("Removed Vault. That also removes 1 door, 1 sound, 1 stop and 2 changes.")
  expect_text_matches_level(tab, saved_level(tab))
}

test "a half-made change starts over when another tab renumbers the doors" {
  (tab, other) = (open_tab("/"), open_tab("/"))
  keys(tab, "shift+t enter")
  tab.type("Add a change to", "Door 5")
  keys(other, "shift+d delete")
  expect tab.texts(css(".inspector form option:checked")) == ["Door 1", "closed"]
  tab.click("Add change")
  expect saved_level(other).stops[0].changes == [:door(0, :closed)]
}
