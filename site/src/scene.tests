// What the page shows at a step of the route, and off it.
import json
import random
import test_tabs { BrowserTab, css, open_tab, wait }
import ./generated { any_level, find_seed }
import ./helpers { fetch_and_return, stops_on }
import ./page_helpers { go_to_stop, keys, open_level, said, saved_level }
import ./plain_stages { built_at }
import ./plan { Plan, StopChange }
import ./proofreading { expect_text_matches_drawing, expect_text_matches_level }
import ./route
import ./sample

with test_tabs

// Whether door 5 is drawn closed, and Music box off and shading no floor.
fn shows_changes(tab: BrowserTab) -> Bool {
  is_closed = tab.count(css("[data-name='Door 5'] .closed")) == 1
  expect (tab.count(css("[data-name='Music box'] .slash")) == 1) == is_closed
  expect (tab.count(css(".patch.chiming")) == 0) == is_closed
  is_closed
}

test "at a step the page gives the level as it is then, and a square away it gives the start" {
  tab = open_level(fetch_and_return())
  match each(0..3) {
    0 => keys(tab, "w w w w")
    1 => keys(tab, "shift+t shift+t shift+t shift+t n")
    else => {
      keys(tab, "shift+t shift+t shift+t shift+t space")
      wait(1s)
      keys(tab, "space")
    }
  }

  expect shows_changes(tab)
  keys(tab, "h")
  expect said(tab) == "Column 11, row 16. Silence."
  expect tab.texts(css(".ears p")) == ["Silence."] and tab.count(css(".ray")) == 0
  expect tab.texts(css("#text-doors small")).last()
    == "Open, between Workshop and Vault, column 15, row 16."
  expect_text_matches_level(tab, fetch_and_return())
  keys(tab, "up down h")
  expect said(tab)
    == "Column 11, row 16. Music box to the northwest, 47 dB. Bellows to the east through door 5, 33 dB, drowned by Music box."
  expect not shows_changes(tab)
  expect_text_matches_drawing(tab)
}

test "a stop's own step is before its changes, and going to a stop gives the start" {
  tab = open_level(fetch_and_return())
  keys(tab, "w w w w p")
  expect said(tab).starts_with("Step 59 of 117.") and not shows_changes(tab)
  go_to_stop(tab, 5)
  expect not shows_changes(tab)
  keys(tab, "p")
  expect said(tab).starts_with("Step 116 of 117.") and shows_changes(tab)
}

test "H and Heard here name a door as it is at the step" {
  var level = fetch_and_return()
  level.sounds[5].loudness = 70
  tab = open_level(level)
  go_to_stop(tab, 4)
  keys(tab, "n h")
  expect said(tab) == "Column 11, row 16. Bellows to the east through closed door 5, 37 dB."
  expect tab.texts(css(".ears li")) == ["Bellows 37 dB ahead through closed door 5"]
}

test "at a step, the door key and the door's fields are still about the start" {
  tab = open_level(fetch_and_return())
  keys(tab, "w w w w n n n n")
  expect shows_changes(tab) and tab.is_checked("Open")
  keys(tab, "d")
  expect said(tab).starts_with("Closed door 5.") and saved_level(tab).doors[4].state == :closed
  expect saved_level(tab).stops == fetch_and_return().stops
}

test "a stop's changes end its passage in the walkthrough, after any warnings" {
  var level = fetch_and_return()
  level.stops[1].changes = [:door(0, :open)]
  tab = open_level(level)
  tab.click("Walkthrough")
  told = tab.texts(css("#walkthrough li")).filter(passage => passage.contains("Then"))
  expect told.size == 2
  expect told[0].contains("to stop 2.")
    and told[0].ends_with("Look-alike sounds Then door 1 is open.")
  expect told[1].ends_with("drowned by Music box. Then door 5 is closed and Music box is off.")
}

// The classes of each door and sound on the drawing, and what H says.
fn seen_and_heard(tab: BrowserTab, level: Plan) -> List<Text> {
  keys(tab, "h")
  doors = List.filled_by(level.doors.size, index => "[data-name='Door {index + 1}'] .door")
  sounds = level.sounds.map(sound => "[data-name='{sound.name}'] .sound")
  classes = (doors + sounds).map(shape => {
    names = tab.attribute(css(shape), "class") else panic("every shape has classes")
    names.split(' ').map(name => Text(name)).sorted().join(" ")
  })

  classes + [said(tab)]
}

test "on any level, the step after a stop looks and sounds like a level that was built that way" {
  start = 1000 * each(0..4)
  seed = find_seed(start, one => route.find(one).arrivals.size >= 4 and one.sounds.size >= 4)
  level = any_level(seed)
  way = route.find(level)
  (tab, built) = (open_level(level), open_tab("/", browser: "other"))
  for stop, arrival in way.arrivals {
    next = way.steps.get(arrival + 1) else break
    go_to_stop(tab, stop + 1)
    keys(tab, "n")
    then = Plan { ..built_at(level, way.arrivals, arrival + 1), stops: stops_on([next.at]) }
    built.store(:local, "level", json.encode(then))
    go_to_stop(built, 1)
    expect seen_and_heard(tab, level) == seen_and_heard(built, level)
  }
}

// The cursor is left at step 12, which is in door 1.
fn in_the_first_door(changes: List<StopChange>) -> BrowserTab {
  var level = sample.clockmakers_house()
  level.stops[0].changes = changes
  tab = open_level(level)
  for _ in 0..12 { keys(tab, "n") }
  tab
}

test "an edit that takes the step away says so, if the level there wasn't as at the start" {
  (is_off, field, wanted) = each(
    (true, "Locked", "Locked door 1. Back to the level at the start. 2 warnings, down from 4."),
    (true, "Open", "Closed door 1. Still 4 warnings, with changes."),
    (false, "Locked", "Locked door 1. 2 warnings, down from 3."),
  )
  tab = in_the_first_door(if is_off { [:sound(0, false)] } else { [] })
  tab.click(field)
  expect said(tab) == wanted
}

// Fountain is drawn as off at every step but the first, since these edits never reach stop 1.
test "whatever edit, undo or redo is made at a step, the start never comes back without a word" {
  // It can take up to 100 edits to lose a step.
  set_time_limit(120s)

  var rng = random.new(each(0..6)), returns = 0
  tab = in_the_first_door([:sound(0, false)])
  for round in 0..100 {
    if round >= 12 and returns > 0 { break }
    go_to_stop(tab, 2)
    keys(tab, ["n", "p", "p n"][rng.below(3)])
    was_changed = tab.count(css(".sound.off")) == 1
    keys(tab, ["delete", "delete", "t", "2", "ctrl+z", "ctrl+z", "ctrl+shift+z"][rng.below(7)])
    is_back = was_changed and tab.count(css(".sound.off")) == 0
    expect said(tab).contains(". Back to the level at the start.") == is_back
    returns += Int(is_back)
    if saved_level(tab).stops.size < 3 { keys(tab, "ctrl+z") }
  }

  expect returns > 0
}

test "an undo or a redo that takes the step away says so too" {
  tab = in_the_first_door([:sound(0, false)])
  tab.click("Locked")
  keys(tab, "escape ctrl+z n p")
  expect said(tab).starts_with("Step 12 of")
  keys(tab, "ctrl+shift+z")
  expect said(tab) == "Redone: Locked door 1. Back to the level at the start."
  keys(tab, "d n p ctrl+z")
  expect said(tab) == "Undone: Opened door 1. Back to the level at the start."
}

test "Undo gives back the step that an edit took away" {
  tab = in_the_first_door([:sound(0, false)])
  tab.click("Locked")
  keys(tab, "escape h")
  expect said(tab)
    == "Column 11, row 6. Fountain to the west, 48 dB. Hall clock to the northeast, 39 dB."
  keys(tab, "ctrl+z")
  expect said(tab) == "Undone: Locked door 1."
  keys(tab, "h")
  expect said(tab) == "Column 11, row 6. Hall clock to the northeast, 39 dB."
}
