import test_tabs { BrowserTab, css, open_tab }
import ./page_helpers { go_to_entry, keys, saved_level }

with test_tabs

test "the list and the dial go by the compass, until the player walks" {
  tab = open_tab("/")
  keys(tab, "w w w left")

  // From column 20, row 16, the music box is 49 dB, less 7.3 to its door, 2 at it and 7.2 from it.
  expect tab.texts(css(".ears li")) == [
    "Bellows 46 dB to the northeast",
    "Music box 33 dB to the west through door 5, drowned by Bellows",
  ]
  expect tab.attribute(css(".wedge.whooshing path"), "transform") == "rotate(45) scale(33)"
  keys(tab, "right n")
  expect tab.texts(css(".ears li"))[0] == "Bellows 46 dB behind right"
  expect tab.attribute(css(".wedge.whooshing path"), "transform") == "rotate(135) scale(33)"
  expect tab.attribute(css(".wedge.faint path"), "transform") == "rotate(0) scale(22)"
}

test "silence is told apart from a wall" {
  tab = open_tab("/")
  keys(tab, "w w")
  expect tab.texts(css(".ears p")) == ["Silence."]
  keys(tab, "shift+left")
  expect tab.texts(css(".ears p")) == ["A player can't stand here."]
}

// The figure that the list shows for each sound, on both sides of each of the sample's open doors.
fn figures(tab: BrowserTab) -> Map<(Text, Text), Int> {
  var found = Map<(Text, Text), Int>()
  for (door, side) in [1, 2, 5].flat_map(door => [(door, "left"), (door, "right")]) {
    go_to_entry(tab, "doors", door)
    keys(tab, side)
    for row in tab.texts(css(".ears li")) {
      (name, figure) = row.cut_text(" dB").0.cut_last(' ')
      found[("{side} of door {door}", name)] = figure?.to_int() else panic("every row has a figure")
    }
  }

  found
}

test "closing a door, by its key or its switch, changes just that door and raises no figure" {
  (door, is_by_key) = each((0, true), (1, false), (4, true), (4, false))
  tab = open_tab("/")
  var wanted = saved_level(tab)
  wanted.doors[door].state = :closed
  before = figures(tab)
  go_to_entry(tab, "doors", door + 1)
  if is_by_key { keys(tab, "d") } else { tab.click("Open") }
  expect saved_level(tab) == wanted
  after = figures(tab)
  expect after != before
  for place, figure in after { expect before.get(place) is some(was) and figure <= was }
}
