import test_tabs { BoundingBox, css, open_tab }

with test_tabs

fn is_within(inner: BoundingBox, outer: BoundingBox) -> Bool {
  inner.x >= outer.x
    and inner.x + inner.width <= outer.x + outer.width
    and inner.y >= outer.y
    and inner.y + inner.height <= outer.y + outer.height
}

test "on a phone, each of the sample's stops lies wholly inside its box" {
  set_time_limit(120s)
  tab = open_tab("/")
  tab.resize(390, 800)
  for stop in 1..=4 {
    row = "#text-stops li:nth-child({stop})"
    box = tab.bounding_box(css(row))
    expect tab.bounding_boxes(css("{row} .entry, {row} strong, {row} small"))
      .all(part => is_within(part, box))
  }
}
