// Clicks and drags on a page that's scrolled, where the panels under the drawing come and go.
import random
import test_tabs { BrowserTab, css }
import ./changes
import ./helpers { at, every_cell, room }
import ./page_helpers { keys, open_level, said, saved_level }
import ./plan { Door, Plan }
import ./sample
import ./sound { Sound }

with test_tabs

fn open_in_window(start: Plan, width: Int, height: Int) -> BrowserTab {
  tab = open_level(start)
  tab.resize(width, height)
  tab
}

fn scroll_down(tab: BrowserTab, pixels: F64 = 2000.0) { tab.scroll_by(css("#plan"), 0.0, pixels) }

// A point of the window, where the mouse stays whatever the drawing does.
data Spot { x: F64, y: F64 }

fn square_size(tab: BrowserTab) -> F64 { tab.bounding_box(css("#plan")).width / 34.0 }

fn middle_of(tab: BrowserTab, cell: Cell) -> Spot {
  (box, side) = (tab.bounding_box(css("#plan")), square_size(tab))
  Spot { x: box.x + (F64(cell.x) + 0.5) * side, y: box.y + (F64(cell.y) + 0.5) * side }
}

// It points into the whole page, since pointing into the drawing would scroll that into view.
fn move_mouse(tab: BrowserTab, to: Spot) {
  box = tab.bounding_box(css("html"))
  tab.point_at(css("html"), to.x - box.x, to.y - box.y)
}

fn press_and_slide(tab: BrowserTab, from: Spot, right: F64, lower: F64) {
  move_mouse(tab, from)
  tab.pointer_down()
  move_mouse(tab, Spot { x: from.x + right, y: from.y + lower })
  tab.pointer_up()
}

// The mouse slips by a pixel, as a hand's does.
fn click_on(tab: BrowserTab, cell: Cell) { press_and_slide(tab, middle_of(tab, cell), 1.0, 0.0) }

test "with the page scrolled, a click on a stop just goes there" {
  set_time_limit(120s)
  tab = open_in_window(sample.clockmakers_house(), 1366, 650)
  keys(tab, "o")
  scroll_down(tab)
  click_on(tab, at(29, 16))
  expect said(tab)
    == "Column 29, row 16. Stop 3. Passage. Steer by Humming door to the west, 33 dB."
  expect tab.is_disabled("Undo")
}

test "with the page scrolled, a stop that's dragged up two squares moves two squares" {
  set_time_limit(120s)
  tab = open_in_window(sample.clockmakers_house(), 1366, 650)
  keys(tab, "o")
  scroll_down(tab)
  press_and_slide(tab, middle_of(tab, at(29, 16)), 0.0, -2.0 * square_size(tab))
  expect said(tab) == "Moved Stop 3 2 north."
}

test "once Tab has scrolled the page, a click on a sound just goes there" {
  set_time_limit(120s)
  tab = open_in_window(sample.clockmakers_house(), 1366, 650)
  keys(tab, "o enter tab tab tab tab tab tab tab")
  click_on(tab, at(10, 15))
  expect said(tab) == "Column 10, row 15. Music box. Vault. Steer by Music box right here, 49 dB."
}

test "with the page scrolled, a click on a room's floor leaves its door and its hum" {
  set_time_limit(120s)
  pair = Plan {
    ..Plan(),
    rooms: [room("West", at(3, 8), at(10, 14)), room("East", at(12, 8), at(20, 14))],
    doors: [Door { at: at(11, 14) }],
    sounds: [Sound(:humming, at(11, 14)), Sound(:splashing, at(5, 10))],
  }

  tab = open_in_window(pair, 1440, 790)
  click_on(tab, at(5, 10))
  scroll_down(tab)
  click_on(tab, at(15, 11))
  expect said(tab).starts_with("Column 15, row 11. East.") and saved_level(tab) == pair
}

test "a drag takes the stop that was gone to from under the fountain, and a click lets it go" {
  set_time_limit(120s)
  tab = open_level(sample.clockmakers_house())
  keys(tab, "o t shift+t shift+t shift+t shift+t shift+t")
  press_and_slide(tab, middle_of(tab, at(6, 4)), 2.0 * square_size(tab), 0.0)
  expect said(tab).starts_with("Moved Stop 5 2 east.")
  press_and_slide(tab, middle_of(tab, at(8, 4)), -2.0 * square_size(tab), 0.0)
  expect tab.texts(css(".inspector h2")) == ["Changes at stop 5"]
  click_on(tab, at(6, 4))
  expect tab.texts(css(".inspector h2")) == ["This sound"]
}

test "a tap with two fingers moves nothing, though the first one slips" {
  set_time_limit(120s)
  tab = open_level(sample.clockmakers_house())
  side = square_size(tab)
  tab.finger_down(css("#plan"), 4.5 * side, 4.5 * side)
  tab.finger_down(css("#plan"), 6.5 * side, 4.5 * side, finger: 2)
  tab.finger_move(css("#plan"), 4.5 * side, 4.5 * side + 2.0)
  tab.finger_up()
  tab.finger_up(finger: 2)
  expect saved_level(tab) == sample.clockmakers_house()
}

// Leaves the page scrolled by any amount, with tall or short panels under the drawing, and with the
// focus on the plan or in a field. Returns the squares that are well within the window.
fn unsettle(tab: BrowserTab, height: Int, edit rng: random.Rng) -> List<Cell> {
  tab.press_in(css("#plan"), ["o", "o", "shift+t", "shift+d", "w"][rng.below(5)])
  if rng.below(2) == 0 { keys(tab, "enter") }
  scroll_down(tab, pixels: -2000.0)
  scroll_down(tab, pixels: [4.0, 8.0, 12.0][rng.below(3)] * square_size(tab))
  (top, side) = (tab.bounding_box(css("#plan")).y, square_size(tab))
  every_cell().filter(cell => 3.0 * side < top + F64(cell.y) * side < F64(height) - 3.0 * side)
}

test "however the page is scrolled, a click anywhere in a square moves only the cursor" {
  set_time_limit(120s)
  (width, height) = each((1366, 650), (1440, 790), (960, 470), (390, 500))
  var rng = random.new(width)
  tab = open_in_window(sample.clockmakers_house(), width, height)
  for _ in 0..6 {
    in_sight = unsettle(tab, height, edit rng)
    cell = in_sight[rng.below(in_sight.size)]

    // From the edge, the slip takes the mouse into the next square.
    (middle, before) = (middle_of(tab, cell), tab.bounding_box(css("#plan")))
    across = [0.0, square_size(tab) / 2.0 - 1.0][rng.below(2)]
    press_and_slide(tab, Spot { ..middle, x: middle.x + across }, 2.0, 0.0)
    expect said(tab).starts_with("Column {cell.x}, row {cell.y}.") and tab.is_disabled("Undo")
    expect tab.bounding_box(css("#plan")) == before
  }
}

test "however the page is scrolled, a drag goes just as far as the mouse" {
  set_time_limit(120s)
  (width, height) = each((1366, 650), (1440, 790), (960, 470), (390, 500))
  var rng = random.new(width)
  tab = open_in_window(sample.clockmakers_house(), width, height)
  for _ in 0..6 {
    (in_sight, before) = (unsettle(tab, height, edit rng), saved_level(tab))
    movable = in_sight.filter(cell => before.things_at(cell).any(thing => thing is not :room(_)))
    from = movable[rng.below(movable.size)]
    to = from.moved(rng.below(5) - 2, rng.below(5) - 2) else continue
    (dx, dy, side) = (to.x - from.x, to.y - from.y, square_size(tab))
    press_and_slide(tab, middle_of(tab, from), F64(dx) * side, F64(dy) * side)
    wanted = changes.apply(before, :move(before.things_at(from)[0], dx, dy)) catch _ { before }
    expect saved_level(tab) == wanted
    expect tab.attribute(css(".cursor"), "transform")
      == "translate({10 * to.x + 5} {10 * to.y + 5})"
  }
}
