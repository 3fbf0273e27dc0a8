import test_tabs { css, open_tab, wait }
import ./helpers { at, low, stop_at, stops_on, straight_walk }
import ./page_helpers { go_to_entry, keys, open_level, said }
import ./plan { Plan }

with test_tabs

test "the walkthrough tells each step, as worked out by hand" {
  tab = open_level(straight_walk([low("Clock", 9, 36, :ticking)]))
  expect tab.is_visible("A sound to steer by at 9 of 17 steps")
  expect tab.count(css(".profile .silence")) == 8 and tab.count(css(".profile .ticking")) == 9
  expect tab.attribute(css(".profile rect[x='4']"), "height") == "60"
  expect tab.attribute(css(".profile rect[x='8']"), "height") == "120"
  tab.click("Walkthrough")
  expect tab.texts(css("#walkthrough li")) == [
    "Step 1. Start in West, facing east. Silence. A. Silent stretch",
    "Steps 2 to 4. Go east in West. Silence. A. Silent stretch",
    "Step 5. Go east in West. Clock ahead through door 1, 30 dB.",
    "Step 6. Go east into the doorway between West and Middle. Clock ahead, 33 dB.",
    "Steps 7 to 8. Go east in Middle. Clock ahead, rising from 34 to 35 dB.",
    "Step 9. Go east in Middle. Clock right here, 36 dB.",
    "Steps 10 to 11. Go east in Middle. Clock behind, fading from 35 to 34 dB.",
    "Step 12. Go east into the doorway between Middle and East. Clock behind, 33 dB.",
    "Step 13. Go east in East. Clock behind through door 2, 30 dB.",
    "Steps 14 to 17. Go east in East, to stop 2. Silence. B. Silent stretch",
  ]
  tab.click(css("#walkthrough li:nth-child(5) button"))
  keys(tab, "n")
  expect said(tab) == "Step 8 of 17. Go east in Middle. Clock ahead, 35 dB."
  expect tab.texts(css("[aria-current=step] strong")) == ["Steps 7 to 8."]
}

test "directions turn with the player" {
  tab = open_tab("/")
  keys(tab, "n n n n")
  expect said(tab) == "Step 4 of 59. Go north in Courtyard. Fountain ahead right, 51 dB."
  keys(tab, "n")
  expect said(tab)
    == "Step 5 of 59. Turn right and go east in Courtyard. Fountain ahead left, 52 dB."
}

test "a route that doubles back is walked to its end, and no farther" {
  tab = open_level(Plan {
    ..straight_walk([]),
    stops: [stop_at(2, 3), stop_at(3, 3), stop_at(1, 3)],
  })

  keys(tab, "n p")
  expect said(tab) == "This is the start of the route."
  keys(tab, "n n")
  expect said(tab) == "Step 3 of 4. Warning A. Turn round and go west in West. Silence."
  keys(tab, "space")
  wait(5s)
  expect said(tab).starts_with("Step 4 of 4.") and tab.is_visible("Walk")
  keys(tab, "n")
  expect said(tab) == "This is the end of the route."
}

test "the walk goes on by itself until something else is done" {
  tab = open_tab("/")
  tab.click("Walk")
  wait(1500ms)
  expect said(tab).starts_with("Step 3 of 59.") and tab.is_visible("Pause")
  keys(tab, each("space", "right", "g", "enter"))
  paused = said(tab)
  wait(3s)
  expect said(tab) == paused
}

test "with no route, walking says how to make one" {
  tab = open_level(Plan())
  keys(tab, each("space", "n", "p"))
  expect said(tab) == "There's no route yet. Press T in a room to add a stop."
}

test "walking on from a warning keeps to its pass, where the route crosses a square twice" {
  there_and_back = stops_on([at(9, 3), at(1, 3), at(10, 3), at(2, 3)])
  tab = open_level(Plan { ..straight_walk([low("Clock", 9, 36, :ticking)]), stops: there_and_back })
  keys(tab, "w w n")
  expect said(tab) == "Step 25 of 26. Warning B. Go west in West. Silence."
}

test "a closed door is named, and opening it lets the sound in" {
  var level = Plan {
    ..straight_walk([low("Clock", 9, 50, :ticking)]),
    stops: [stop_at(5, 3), stop_at(7, 3)],
  }

  level.doors[0].state = :closed
  tab = open_level(level)
  keys(tab, "n")
  expect said(tab).ends_with("Clock ahead through closed door 1, 34 dB.")
  keys(tab, "n")
  expect said(tab).ends_with("opening the door. Clock ahead, 47 dB.")
}

test "a warning that's chosen during the walk isn't talked over" {
  tab = open_tab("/")
  keys(tab, "space")
  go_to_entry(tab, "warnings", 2)
  wait(2s)
  expect said(tab).starts_with("B. Silent stretch.")
}

test "choosing any entry or passage stops the walk there" {
  tab = open_level(straight_walk([low("Clock", 9, 36, :ticking)]))
  tab.click(each("Text view", "Walkthrough"))
  expect tab.count(css(".entry")) == 10
  for text in tab.texts(css(".entry")) {
    tab.click("Walk")
    tab.click(css(".entry", text: text))
    chosen = said(tab)
    wait(2s)
    expect said(tab) == chosen and tab.is_visible("Walk")
  }
}

test "reordering the stops ends the walk" {
  tab = open_tab("/")
  keys(tab, "space")
  tab.focus(css("#text-stops li:last-child button:not(.entry)"))
  keys(tab, "space up space")
  wait(2s)
  expect said(tab).starts_with("Reordered the stops.")
}
