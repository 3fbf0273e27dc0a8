import test_tabs { css, open_tab }
import ./page_helpers { keys }

with test_tabs

test "the list and the dial go by the compass, until the player walks" {
  tab = open_tab("/")
  keys(tab, "w w w left")

  // From column 20, row 16, the music box is 49 dB, less 7.3 to its door, 2 at it and 7.2 from it.
  expect tab.texts(css(".ears li")) == [
    "Bellows 46 dB to the northeast",
    "Music box 33 dB to the west through door 5, drowned by Bellows",
  ]
  expect tab.attribute(css(".wedge.whooshing path"), "transform") == "rotate(45) scale(33)"
  keys(tab, "right n")
  expect tab.texts(css(".ears li"))[0] == "Bellows 46 dB behind right"
  expect tab.attribute(css(".wedge.whooshing path"), "transform") == "rotate(135) scale(33)"
  expect tab.attribute(css(".wedge.faint path"), "transform") == "rotate(0) scale(22)"
}

test "silence is told apart from a wall" {
  tab = open_tab("/")
  keys(tab, "w w")
  expect tab.texts(css(".ears p")) == ["Silence."]
  keys(tab, "shift+left")
  expect tab.texts(css(".ears p")) == ["A player can't stand here."]
}
