import test_tabs { BoundingBox, css, open_tab }
import ./generated { any_level }
import ./page_helpers { keys, open_level, remove_entry, saved_level }
import ./proofreading { expect_text_matches_drawing, expect_text_matches_level }
import ./sample

with test_tabs

test "the text view has each of the drawing's 22 objects and 3 warnings once" {
  tab = open_tab("/")
  expect Set.of(tab.texts(css(".entry strong"))).size == 25 and tab.count(css(".mark")) == 25
  expect_text_matches_drawing(tab)
}

fn is_within(inner: BoundingBox, outer: BoundingBox) -> Bool {
  inner.x >= outer.x
    and inner.x + inner.width <= outer.x + outer.width
    and inner.y >= outer.y
    and inner.y + inner.height <= outer.y + outer.height
}

test "on a phone, each of the sample's stops lies wholly inside its box" {
  tab = open_tab("/")
  tab.resize(390, 800)
  for stop in 1..=4 {
    row = "#text-stops li:nth-child({stop})"
    box = tab.bounding_box(css(row))
    expect tab.bounding_boxes(css("{row} .entry, {row} strong, {row} small"))
      .all(part => is_within(part, box))
  }
}

test "on levels of every shape, each entry says what's drawn and what's in the level" {
  level = any_level(u16(each(0..16)))
  tab = open_level(level)
  expect_text_matches_drawing(tab)
  expect_text_matches_level(tab, level)
}

test "things with one name keep their own details, and so do those after one that's removed" {
  var level = sample.clockmakers_house()
  for edit one in level.rooms { one.name = "Twin" }
  for edit one in level.sounds { one.name = "Twin" }
  tab = open_level(level)
  expect_text_matches_level(tab, level)
  remove_entry(tab, each("sounds", "stops", "doors", "rooms"), 2)
  expect saved_level(tab) != level
  expect_text_matches_drawing(tab)
  expect_text_matches_level(tab, saved_level(tab))
}

test "the stops can be put in another order by keyboard" {
  tab = open_tab("/")
  tab.focus(css("#text-stops li:first-child button:not(.entry)"))
  keys(tab, "space down space")
  expect tab.texts(css("#text-stops .entry small"))[..2] == [
    "The start. In Library, column 29, row 6.",
    "Reached at step 30. In Courtyard, column 3, row 9.",
  ]
  expect_text_matches_drawing(tab)
}
