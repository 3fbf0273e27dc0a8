// Stops that share a square.
import json
import random
import test_tabs { BrowserTab, css, open_tab }
import ./helpers { at, low, stop_at, straight_walk }
import ./page_helpers { go_to_stop, keys, open_level, said, saved_level }
import ./plan { DoorState, Plan, Thing }
import ./proofreading { expect_text_matches_drawing }

with test_tabs

test "the route can come back to its start, and N and P go on from the stop that was gone to" {
  tab = open_tab("/")
  keys(tab, "shift+t t")
  expect said(tab) == "Added stop 5 at column 3, row 9. 6 warnings, up from 3."
  expect_text_matches_drawing(tab)
  go_to_stop(tab, 5)
  keys(tab, "p")
  expect said(tab).starts_with("Step 116 of 117.")
  go_to_stop(tab, 1)
  keys(tab, "n")
  expect said(tab).starts_with("Step 2 of 117.")
  keys(tab, "shift+t n")
  expect said(tab).starts_with("Step 31 of 117.")
}

test "N goes on from a stop's own step, though the route crossed its square before" {
  tab = open_level(Plan {
    ..straight_walk([]),
    stops: [stop_at(13, 4), stop_at(17, 4), stop_at(14, 4), stop_at(14, 5)],
  })

  keys(tab, "{each("shift+t shift+t shift+t", "left")} n")
  expect said(tab).starts_with("Step 9 of 9.")
}

test "stops in a row on one square are reached at one step, which names them all" {
  stops = [stop_at(1, 3), stop_at(1, 3), stop_at(2, 3), stop_at(2, 3), stop_at(2, 3)]
  tab = open_level(Plan { ..straight_walk([]), stops })
  expect tab.texts(css("#text-stops small")).map(detail => Text(detail.cut('.').0))[1..] == [
    "The start", "Reached at step 1", "Reached at step 2", "Reached at step 2", "Reached at step 2",
  ]
  keys(tab, "n")
  expect said(tab)
    == "Step 1 of 2. Warning A. Start in West, facing east, at stops 1 and 2. Silence."
  keys(tab, "n")
  expect said(tab) == "Step 2 of 2. Warning A. Go east in West, to stops 3, 4 and 5. Silence."
}

test "on a shared square, commands take the stop that was gone to, or else the latest" {
  tab = open_level(Plan {
    ..straight_walk([]),
    stops: [stop_at(15, 3), stop_at(17, 3), stop_at(15, 3)],
  })

  keys(tab, "up")
  expect said(tab) == "Column 15, row 3. Stop 3. Stop 1. East. No landmark to steer by."
  keys(tab, "delete")
  expect saved_level(tab).stops == [stop_at(15, 3), stop_at(17, 3)]
  keys(tab, "ctrl+z shift+t g up enter")
  expect saved_level(tab).stops == [stop_at(15, 2), stop_at(17, 3), stop_at(15, 3)]
}

test "either of two stops on a square can be put in another place in the order" {
  set_time_limit(120s)
  tab = open_level(Plan {
    ..straight_walk([]),
    stops: [stop_at(1, 3), stop_at(5, 3), stop_at(1, 3)],
  })

  tab.focus("Move stop 3 at column 1, row 3")
  keys(tab, "space up space")
  expect saved_level(tab).stops == [stop_at(1, 3), stop_at(1, 3), stop_at(5, 3)]
  expect tab.is_focused("Move stop 2 at column 1, row 3")
}

test "two stops on a square are swapped in the text view, and each keeps its own changes" {
  set_time_limit(120s)
  locking = stop_at(8, 3, changes: [:door(0, :locked)])
  opening = stop_at(8, 3, changes: [:door(0, :open)])
  tab = open_level(Plan {
    ..straight_walk([]),
    stops: [stop_at(4, 3), locking, opening, stop_at(4, 3)],
  })

  tab.focus("Move stop 2 at column 8, row 3")
  keys(tab, "space down space")
  expect saved_level(tab).stops[1..3] == [opening, locking]
  expect tab.is_focused("Move stop 3 at column 8, row 3")
  expect tab.texts(css("#text-stops small")).last() == "Not reached. In West, column 4, row 3."
}

fn fields(tab: BrowserTab) -> Text { tab.texts(css(".inspector h2")).join("") }

// The sample with a stop 5 on stop 4's square, which closes door 1.
fn with_fifth_stop() -> BrowserTab {
  tab = open_tab("/")
  keys(tab, "shift+t shift+t shift+t shift+t t")
  tab.click("Add change")
  expect said(tab).starts_with("Made stop 5 close door 1.")
  keys(tab, "escape")
  tab
}

test "once the stop that was gone to is removed, commands take the top one" {
  tab = with_fifth_stop()
  go_to_stop(tab, 4)
  keys(tab, "delete t")
  expect fields(tab) == "Changes at stop 5"
  keys(tab, "delete")
  expect said(tab) == "Removed Stop 5."
}

test "a stop stays chosen when it's carried onto a later one" {
  tab = open_tab("/")
  keys(tab, "shift+t shift+t shift+t g {"left ".repeat(19)}enter delete")
  expect said(tab).starts_with("Removed Stop 3.")
}

test "a stop stays chosen when it's moved up the order" {
  set_time_limit(120s)
  tab = with_fifth_stop()
  keys(tab, "shift+t")
  tab.focus("Move stop 5 at column 10, row 16")
  keys(tab, "space up space")
  expect fields(tab) == "Changes at stop 4" and tab.is_visible("Remove the change to Door 1")
}

// Six stops on three squares, one of which has a sound. Each stop's change tells it from the rest.
fn crowded() -> Plan {
  stops = List.filled_by(6, index => {
    stop_at(2 + index % 3, 3, changes: [:door(index % 2, DoorState.all[index / 2])])
  })

  Plan { ..straight_walk([low("Clock", 3, 50, :ticking)]), stops }
}

test "through any edits, commands take the stop that was gone to while it lasts, or the top thing" {
  set_time_limit(120s)
  var rng = random.new(each(0..4)), chosen = crowded().stops[0].changes, column = 2
  tab = open_level(crowded())
  go_to_stop(tab, 1)
  for _ in 0..14 {
    var level = saved_level(tab)
    if level.stops.size < 2 { break }
    pick = rng.below(level.stops.size)
    is_there = level.stops.any(stop => stop.changes == chosen)
    match rng.below(6) {
      0 if level.stops[pick].changes.size > 0 => {
        go_to_stop(tab, pick + 1)
        (chosen, column) = (level.stops[pick].changes, level.stops[pick].at.x)
      }
      1 if is_there => {
        tab.press_in(css("#plan"), "g")
        keys(tab, if column == 4 { "left left enter" } else { "right enter" })
        column = if column == 4 { 2 } else { column + 1 }
      }
      2 if is_there => {
        tab.press_in(css("#plan"), "delete")
        expect saved_level(tab).stops == level.stops.filter(stop => stop.changes != chosen)
        keys(tab, ["ctrl+z", "t"][rng.below(2)])
      }
      3 if level.stops[pick].changes.size > 0 => {
        // Another tab removes a stop.
        _ = level.stops.remove(pick)
        tab.store(:local, "level", json.encode(level))
      }
      else => {
        tab.focus(css("#text-stops li:nth-child({pick + 1}) button:not(.entry)"))
        keys(tab, if pick == 0 { "space down space" } else { "space up space" })
      }
    }

    level = saved_level(tab)
    wanted = level.stops.find_where(stop => stop.changes == chosen).map(index => Thing.stop(index))
    expect fields(tab) == match wanted else level.things_at(at(column, 3))[0] {
      :stop(index) => "Changes at stop {index + 1}"
      :sound(_) => "This sound"
      else => "This room"
    }
  }
}

test "of two stops that are just alike, the one that was gone to stays chosen as they're swapped" {
  set_time_limit(120s)
  tab = open_level(Plan { ..straight_walk([]), stops: [stop_at(1, 3), stop_at(1, 3)] })
  go_to_stop(tab, 2)
  tab.focus("Move stop 2 at column 1, row 3")
  keys(tab, "space up space")
  expect fields(tab) == "Changes at stop 1" and tab.is_disabled("Undo")
}

test "a stop that was left behind by a canceled move isn't chosen again when a sound is put on it" {
  tab = open_level(straight_walk([low("Clock", 2, 50, :ticking)]))
  keys(tab, "shift+t g right escape g left enter delete")
  expect said(tab).starts_with("Removed Clock.")
}
