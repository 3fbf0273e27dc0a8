// Clicks and drags. Most are on a scrolled page, where the panels under the drawing come and go.
import random
import test_tabs { BrowserTab, css, open_tab }
import ./changes
import ./helpers { at, every_cell, room }
import ./mouse {
  Spot, begin_drag, click_on, drag, middle_of, move_mouse, press_and_slide, square_size,
}
import ./page_helpers { keys, open_level, said, saved_level }
import ./plan { Door, Plan }
import ./sample
import ./sound { Sound }

with test_tabs

fn open_in_window(start: Plan, width: Int, height: Int) -> BrowserTab {
  tab = open_level(start)
  tab.resize(width, height)
  tab
}

fn scroll_down(tab: BrowserTab, pixels: F64 = 2000.0) { tab.scroll_by(css("#plan"), 0.0, pixels) }

test "dragging draws a room or moves a thing, unless it's refused or interrupted" {
  tab = open_tab("/")
  drag(tab, at(1, 13), at(4, 15))
  expect said(tab) == "Added Room 7, 4 by 3."
  drag(tab, at(6, 4), at(6, 5))
  expect said(tab) == "Moved Fountain 1 south."
  drag(tab, at(6, 5), at(11, 2))
  expect said(tab) == "A sound goes in a room or on a door." and tab.count(css(".reach")) == 0
  begin_drag(tab, middle_of(tab, at(6, 5)), middle_of(tab, at(2, 2)))
  keys(tab, "escape")
  move_mouse(tab, middle_of(tab, at(3, 3)))
  tab.pointer_up()
  expect tab.attribute(css("[data-name=Fountain] .sound"), "transform") == "translate(65 55)"
}

test "on a phone, the page fits and the drawing holds still as a drag begins" {
  tab = open_tab("/")
  tab.resize(390, 800)
  expect not tab.overflows_horizontally(css("html"))
  before = tab.bounding_box(css("#plan"))
  begin_drag(tab, middle_of(tab, at(6, 4)), middle_of(tab, at(6, 5)))
  expect tab.is_visible("Finish") and tab.bounding_box(css("#plan")) == before
}

test "with the page scrolled, a click on a stop just goes there" {
  tab = open_in_window(sample.clockmakers_house(), 1366, 650)
  keys(tab, "o")
  scroll_down(tab)
  click_on(tab, at(29, 16))
  expect said(tab)
    == "Column 29, row 16. Stop 3. Passage. Steer by Humming door to the west, 33 dB."
  expect tab.is_disabled("Undo")
}

test "with the page scrolled, a stop that's dragged up two squares moves two squares" {
  tab = open_in_window(sample.clockmakers_house(), 1366, 650)
  keys(tab, "o")
  scroll_down(tab)
  drag(tab, at(29, 16), at(29, 14))
  expect said(tab) == "Moved Stop 3 2 north."
}

test "once Tab has scrolled the page, a click on a sound just goes there" {
  tab = open_in_window(sample.clockmakers_house(), 1366, 650)
  keys(tab, "o enter tab tab tab tab tab tab tab")
  click_on(tab, at(10, 15))
  expect said(tab) == "Column 10, row 15. Music box. Vault. Steer by Music box right here, 49 dB."
}

test "with the page scrolled, a click on a room's floor leaves its door and its hum" {
  pair = Plan {
    ..Plan(),
    rooms: [room("West", at(3, 8), at(10, 14)), room("East", at(12, 8), at(20, 14))],
    doors: [Door { at: at(11, 14) }],
    sounds: [Sound(:humming, at(11, 14)), Sound(:splashing, at(5, 10))],
  }

  tab = open_in_window(pair, 1440, 790)
  click_on(tab, at(5, 10))
  scroll_down(tab)
  click_on(tab, at(15, 11))
  expect said(tab).starts_with("Column 15, row 11. East.") and saved_level(tab) == pair
}

test "scrolling during a drag adds nothing to it" {
  tab = open_in_window(sample.clockmakers_house(), 1366, 650)
  keys(tab, "o")
  (clock, side) = (middle_of(tab, at(18, 3)), square_size(tab))
  begin_drag(tab, clock, Spot { ..clock, x: clock.x + side })
  scroll_down(tab, pixels: 60.0)
  expect middle_of(tab, at(18, 3)).y == clock.y - 60.0
  move_mouse(tab, Spot { ..clock, x: clock.x + 2.0 * side })
  tab.pointer_up()
  expect said(tab) == "Moved Hall clock 2 east. Still 3 warnings, with changes."
}

test "a tap with two fingers moves nothing, though the first one slips" {
  tab = open_level(sample.clockmakers_house())
  side = square_size(tab)
  tab.finger_down(css("#plan"), 4.5 * side, 4.5 * side)
  tab.finger_down(css("#plan"), 6.5 * side, 4.5 * side, finger: 2)
  tab.finger_move(css("#plan"), 4.5 * side, 4.5 * side + 2.0)
  tab.finger_up()
  tab.finger_up(finger: 2)
  expect saved_level(tab) == sample.clockmakers_house()
}

// Leaves the page scrolled by any amount, with tall or short panels under the drawing, and with the
// focus on the plan or in a field. Returns the squares that are well within the window.
fn unsettle(tab: BrowserTab, height: Int, edit rng: random.Rng) -> List<Cell> {
  tab.press_in(css("#plan"), ["o", "o", "shift+t", "shift+d", "w"][rng.below(5)])
  if rng.below(2) == 0 { keys(tab, "enter") }
  scroll_down(tab, pixels: -2000.0)
  scroll_down(tab, pixels: [4.0, 8.0, 12.0][rng.below(3)] * square_size(tab))
  (top, side) = (tab.bounding_box(css("#plan")).y, square_size(tab))
  every_cell().filter(cell => 3.0 * side < top + F64(cell.y) * side < F64(height) - 3.0 * side)
}

test "however the page is scrolled, a click anywhere in a square moves only the cursor" {
  // It scrolls and clicks six times in Chromium.
  set_time_limit(120s)

  (width, height) = each((1366, 650), (1440, 790), (960, 470), (390, 500))
  var rng = random.new(width)
  tab = open_in_window(sample.clockmakers_house(), width, height)
  for _ in 0..6 {
    in_sight = unsettle(tab, height, edit rng)
    cell = in_sight[rng.below(in_sight.size)]

    // From the edge, the slip takes the mouse into the next square.
    (middle, before) = (middle_of(tab, cell), tab.bounding_box(css("#plan")))
    across = [0.0, square_size(tab) / 2.0 - 1.0][rng.below(2)]
    press_and_slide(tab, Spot { ..middle, x: middle.x + across }, 2.0, 0.0)
    expect said(tab).starts_with("Column {cell.x}, row {cell.y}.") and tab.is_disabled("Undo")
    expect tab.bounding_box(css("#plan")) == before
  }
}

test "however the page is scrolled, a drag goes just as far as the mouse" {
  // It scrolls and drags six times in Chromium.
  set_time_limit(120s)

  (width, height) = each((1366, 650), (1440, 790), (960, 470), (390, 500))
  var rng = random.new(width)
  tab = open_in_window(sample.clockmakers_house(), width, height)
  for _ in 0..6 {
    (in_sight, before) = (unsettle(tab, height, edit rng), saved_level(tab))
    movable = in_sight.filter(cell => before.things_at(cell).any(thing => thing is not :room(_)))
    from = movable[rng.below(movable.size)]
    to = from.moved(rng.below(5) - 2, rng.below(5) - 2) else continue
    (dx, dy) = (to.x - from.x, to.y - from.y)
    drag(tab, from, to)
    wanted = (changes.apply(before, :move(before.things_at(from)[0], dx, dy)).plan) catch _ {
      before
    }

    expect saved_level(tab) == wanted
    expect tab.attribute(css(".cursor"), "transform")
      == "translate({10 * to.x + 5} {10 * to.y + 5})"
  }
}
