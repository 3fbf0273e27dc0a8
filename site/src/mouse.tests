// The mouse on the drawing, for the tests that click and drag. Using it moves a test to Chromium.
import test_tabs { BrowserTab, css }
import ./grid { Cell }

// A point of the window, where the mouse stays whatever the drawing does.
pub data Spot { x: F64, y: F64 }

// The drawing has 32 columns, and a margin of one square on each side.
pub fn square_size(tab: BrowserTab) -> F64 { tab.bounding_box(css("#plan")).width / 34.0 }

pub fn middle_of(tab: BrowserTab, cell: Cell) -> Spot {
  (box, side) = (tab.bounding_box(css("#plan")), square_size(tab))
  Spot { x: box.x + (F64(cell.x) + 0.5) * side, y: box.y + (F64(cell.y) + 0.5) * side }
}

// It points into the whole page, since pointing into the drawing would scroll that into view.
pub fn move_mouse(tab: BrowserTab, to: Spot) {
  box = tab.bounding_box(css("html"))
  tab.point_at(css("html"), to.x - box.x, to.y - box.y)
}

// Leaves the button down.
pub fn begin_drag(tab: BrowserTab, from: Spot, to: Spot) {
  move_mouse(tab, from)
  tab.pointer_down()
  move_mouse(tab, to)
}

pub fn press_and_slide(tab: BrowserTab, from: Spot, right: F64, lower: F64) {
  begin_drag(tab, from, Spot { x: from.x + right, y: from.y + lower })
  tab.pointer_up()
}

// Both squares are found before the button goes down, so the mouse doesn't follow a drawing that
// jumps.
pub fn drag(tab: BrowserTab, from: Cell, to: Cell) {
  begin_drag(tab, middle_of(tab, from), middle_of(tab, to))
  tab.pointer_up()
}

// The mouse slips by a pixel, as a hand's does.
pub fn click_on(tab: BrowserTab, cell: Cell) {
  press_and_slide(tab, middle_of(tab, cell), 1.0, 0.0)
}
