// Clicks and drags on a page that's scrolled, where the panels under the drawing come and go.
import test_tabs { BrowserTab, css }
import ./helpers { at, room }
import ./page_helpers { keys, open_level, said, saved_level }
import ./plan { Door, Plan }
import ./sample
import ./sound { Sound }

with test_tabs

fn open_in_window(start: Plan, width: Int, height: Int) -> BrowserTab {
  tab = open_level(start)
  tab.resize(width, height)
  tab
}

fn scroll_down(tab: BrowserTab, pixels: F64 = 2000.0) { tab.scroll_by(css("#plan"), 0.0, pixels) }

// A point of the window, where the mouse stays whatever the drawing does.
data Spot { x: F64, y: F64 }

fn square_size(tab: BrowserTab) -> F64 { tab.bounding_box(css("#plan")).width / 34.0 }

fn middle_of(tab: BrowserTab, cell: Cell) -> Spot {
  (box, side) = (tab.bounding_box(css("#plan")), square_size(tab))
  Spot { x: box.x + (F64(cell.x) + 0.5) * side, y: box.y + (F64(cell.y) + 0.5) * side }
}

// It points into the whole page, since pointing into the drawing would scroll that into view.
fn move_mouse(tab: BrowserTab, to: Spot) {
  box = tab.bounding_box(css("html"))
  tab.point_at(css("html"), to.x - box.x, to.y - box.y)
}

fn press_and_slide(tab: BrowserTab, from: Spot, right: F64, lower: F64) {
  move_mouse(tab, from)
  tab.pointer_down()
  move_mouse(tab, Spot { x: from.x + right, y: from.y + lower })
  tab.pointer_up()
}

// The mouse slips by a pixel, as a hand's does.
fn click_on(tab: BrowserTab, cell: Cell) { press_and_slide(tab, middle_of(tab, cell), 1.0, 0.0) }

test "with the page scrolled, a click on a stop just goes there" {
  set_time_limit(120s)
  tab = open_in_window(sample.clockmakers_house(), 1366, 650)
  keys(tab, "o")
  scroll_down(tab)
  click_on(tab, at(29, 16))
  expect said(tab)
    == "Column 29, row 16. Stop 3. Passage. Steer by Humming door to the west, 33 dB."
  expect tab.is_disabled("Undo")
}

test "with the page scrolled, a stop that's dragged up two squares moves two squares" {
  set_time_limit(120s)
  tab = open_in_window(sample.clockmakers_house(), 1366, 650)
  keys(tab, "o")
  scroll_down(tab)
  press_and_slide(tab, middle_of(tab, at(29, 16)), 0.0, -2.0 * square_size(tab))
  expect said(tab) == "Moved Stop 3 2 north."
}

test "once Tab has scrolled the page, a click on a sound just goes there" {
  set_time_limit(120s)
  tab = open_in_window(sample.clockmakers_house(), 1366, 650)
  keys(tab, "o enter tab tab tab tab tab tab tab")
  click_on(tab, at(10, 15))
  expect said(tab) == "Column 10, row 15. Music box. Vault. Steer by Music box right here, 49 dB."
}

test "with the page scrolled, a click on a room's floor leaves its door and its hum" {
  set_time_limit(120s)
  pair = Plan {
    ..Plan(),
    rooms: [room("West", at(3, 8), at(10, 14)), room("East", at(12, 8), at(20, 14))],
    doors: [Door { at: at(11, 14) }],
    sounds: [Sound(:humming, at(11, 14)), Sound(:splashing, at(5, 10))],
  }

  tab = open_in_window(pair, 1440, 790)
  click_on(tab, at(5, 10))
  scroll_down(tab)
  click_on(tab, at(15, 11))
  expect said(tab).starts_with("Column 15, row 11. East.") and saved_level(tab) == pair
}
