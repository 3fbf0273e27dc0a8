import test_tabs { css, open_tab }
import ./helpers { low, stop_at, three_rooms }
import ./page_helpers { keys, open_level }

with test_tabs

test "the sample's objects are drawn on their squares" {
  tab = open_tab("/")
  expect tab.attribute(css("[data-name=Hall] .floor"), "d") == "M120 20h100v70h-100z"
  expect tab.attribute(css("[data-name=Fountain] .sound"), "transform") == "translate(65 45)"
  expect tab.attribute(css("[data-name='Door 3'] .closed"), "transform")
    == "translate(295 95) rotate(90)"
  expect tab.texts(css("[data-name='Door 3'] text")) == ["D3"]
  expect tab.count(css(".door")) == 5 and tab.count(css(".door.closed")) == 2
  expect tab.attribute(css(".route[data-from='2']"), "points")
    == List.filled_by(11, row => "295,{65 + 10 * row}").join(" ")
}

test "the silent stretch is drawn on rows 10 to 12 of the passage" {
  tab = open_tab("/")
  expect tab.attribute(css(".silence .stretch"), "points") == "295,105 295,105 295,115 295,125"
}

test "a stop and flags that share a square with a sound don't hide each other" {
  clocks = [low("A", 1, 50, :ticking), low("B", 2, 50, :ticking), low("C", 3, 50, :ticking)]
  tab = open_level(Plan { ..three_rooms(), sounds: clocks, stops: [stop_at(2, 3)] })
  expect tab.attribute(css(".stop"), "transform") == "translate(25 35) translate(6 6)"
  for across in [-7, 1, 9] {
    expect tab.count(css("g.flag[transform='translate(25 35) translate({across} 8)']")) == 1
  }
}

test "the floors show just one sound's reach while the cursor is on it" {
  tab = open_tab("/")
  expect tab.count(css(".patch.ticking")) > 0
  keys(tab, "o")
  expect tab.count(css(".patch")) == tab.count(css(".patch.splashing"))
  expect tab.has_text(css(".legend"), "Where Fountain reaches")
}

test "the clue is a diamond, and the player's arrow points the way that they face" {
  tab = open_tab("/")
  expect tab.count(css(".sound rect")) == 1 and tab.count(css("[data-name='Music box'] rect")) == 1
  keys(tab, "w w n")
  expect tab.attribute(css(".cursor polygon"), "transform") == "rotate(180)"
}

test "nothing is drawn over a stop's number, and two stops on a square are side by side" {
  tab = open_tab("/")
  keys(tab, "shift+t t")
  expect tab.count(css(".drawing > :has(.stop) ~ :not(:has(.stop))")) == 0
  expect tab.count(css(".mark:has(.stop) :is(polyline, path)")) == 0
  expect [1, 5].map(stop => tab.attribute(css("[data-name='Stop {stop}'] .stop"), "transform"))
    == ["translate(35 95) translate(0 0)", "translate(35 95) translate(7 0)"]
}
