import random
import test_tabs { BrowserTab, css, open_blank_tab, open_tab }
import ./commands
import ./helpers { fetch_and_return, low, sample_report, stop_at, straight_walk, three_rooms }
import ./plan { StopChange }
import ./page_helpers {
  choose_in_file_menu, downloaded_level, downloaded_report, keys, offer_file, open_level,
  open_level_file, said, saved_level,
}

with test_tabs

// What the page saved for the sample before there were locks and changes.
const old_sample: [u8] = embed "golden/sample_before_changes.json"

test "starting over can be undone" {
  tab = open_level(three_rooms())
  choose_in_file_menu(tab, "New empty level")
  expect tab.count(css(".mark")) == 0 and tab.is_visible("No route yet")
  choose_in_file_menu(tab, "Load the sample level")
  expect tab.count(css(".mark")) == 25
  keys(tab, "ctrl+z ctrl+z")
  expect tab.texts(css("#text-rooms strong")) == ["West", "Middle", "East"]
}

test "a downloaded level opens the same in another browser" {
  tab = open_tab("/")
  keys(tab, "8")
  other = open_tab("/", browser: "other")
  open_level_file(other, downloaded_level(tab))
  expect said(other) == "Opened The clockmaker's house. Undo brings back the last one."
  expect other.texts(css(".entry")) == tab.texts(css(".entry"))
}

test "a bad file is refused with the reason, and the level stays" {
  tab = open_tab("/")
  open_level_file(tab, `{}`.bytes)
  expect tab.is_visible("That file isn't a level from this page.")
  offer_file(tab, json.encode(Plan { ..three_rooms(), stops: [stop_at(30, 15)] }).bytes)
  expect tab.is_visible("That level breaks a rule. A stop goes in a room or in a doorway.")
  tab.click("Cancel")
  expect tab.count(css(".mark")) == 25
}

test "a file of 200,000 bytes opens, and one that's larger or isn't text is refused" {
  tab = open_tab("/")
  text = json.encode(three_rooms())
  open_level_file(tab, text.pad_end(200_001).bytes)
  expect tab.is_visible("That file is too large to be a level.")
  offer_file(tab, [0xFF, 0xFE, 0xFA])
  expect tab.is_visible("That file isn't text.") and saved_level(tab) == sample.clockmakers_house()
  offer_file(tab, text.pad_end(200_000).bytes)
  expect saved_level(tab) == three_rooms()
}

test "a file with a change to a missing door or sound is refused" {
  var broken = fetch_and_return()
  broken.stops[0].changes = [each(StopChange.door(5, :open), StopChange.sound(7, true))]
  tab = open_level(three_rooms())
  open_level_file(tab, json.encode(broken).bytes)
  expect tab.is_visible(
    "That level breaks a rule. A stop changes a door or a sound that isn't there."
  )
  expect saved_level(tab) == three_rooms()
}

test "an old level has the same report, from the browser's storage, a file or the replaced levels" {
  text = old_sample.utf8_lossy()
  source = each("storage", "file", "replaced")
  tab = open_blank_tab()
  tab.store(:local, "level", if source == "storage" { text } else { json.encode(three_rooms()) })
  tab.store(:local, "replaced", `{"levels":[` + text + "]}")
  tab.visit("/")
  if source == "file" {
    open_level_file(tab, old_sample)
  } else if source == "replaced" {
    choose_in_file_menu(tab, "Bring back a replaced level")
    tab.click("The clockmaker's house, 6 rooms and 7 sounds")
  }

  expect tab.count(css(".alert")) == 0 and downloaded_report(tab) == sample_report.utf8_lossy()
}

test "the report has the text view and the walkthrough" {
  tab = open_level(straight_walk([low("Clock", 9, 36, :ticking)]))
  text = downloaded_report(tab)
  expect tab.texts(css(".entry small")).all(detail => text.contains(detail))
  expect text.contains(
    "\nSteps 7 to 8. Go east in Middle.\n  Clock ahead, rising from 34 to 35 dB.\n"
  )
}

test "a level that was replaced can be brought back after a reload" {
  tab = open_level(three_rooms())
  choose_in_file_menu(tab, "New empty level")
  tab.reload()
  choose_in_file_menu(tab, "Bring back a replaced level")
  tab.click("New level, 3 rooms and 0 sounds")
  expect tab.texts(css("#text-rooms strong")) == ["West", "Middle", "East"]
  expect said(tab) == "Opened New level. Undo brings back the last one."
}

fn is_in_storage(tab: BrowserTab, level: Plan) -> Bool {
  tab.stored_keys(:local).any(key => (tab.stored(:local, key) else "").contains(json.encode(level)))
}

// The test goes by the menu itself, so it covers a command that's added later.
test "whatever two tabs do from the File menu, a level that was worked on stays in the browser" {
  // It goes through the File menu four times, with two tabs open.
  set_time_limit(120s)

  var rng = random.new(each(1..=4)), made = List<Plan>()
  tabs = [open_level(three_rooms()), open_tab("/")]
  for round in 0..4 {
    tab = tabs[rng.below(2)]
    keys(tab, "enter")
    tab.type("Name", "Draft {round}")
    made.push(saved_level(tab))
    var items = commands.for_files()
    rng.shuffle(edit items)
    for item in items {
      choose_in_file_menu(tab, item.label)
      if tab.is_visible("Level file") { offer_file(tab, json.encode(straight_walk([])).bytes) }
      if tab.is_visible("Cancel") { tab.click("Cancel") }
      expect made.filter(level => not is_in_storage(tab, level)) == []
    }

    tab.reload()
  }
}

test "bringing a level back keeps the one that it replaces, and checks it like a file" {
  tab = open_level(three_rooms())
  broken = Plan { ..Plan(), name: "Broken", stops: [stop_at(1, 1)] }
  tab.store(:local, "replaced", json.encode(Shelf { levels: [broken, straight_walk([])] }))
  choose_in_file_menu(tab, "Bring back a replaced level")
  tab.click("Broken, 0 rooms and 0 sounds")
  expect tab.is_visible("That level breaks a rule. A stop goes in a room or in a doorway.")
  tab.click("New level, 3 rooms and 0 sounds")
  expect saved_level(tab) == straight_walk([]) and is_in_storage(tab, three_rooms())
  expect tab.is_focused("File")
}

test "if storage is too full to keep a replaced level, the page says so" {
  tab = open_level(three_rooms())
  tab.set_storage_full(true)
  choose_in_file_menu(tab, "New empty level")
  expect said(tab).ends_with("It couldn't be kept, so a reload loses it.")
  keys(tab, "ctrl+z")
  expect tab.texts(css("#text-rooms strong")) == ["West", "Middle", "East"]
}
