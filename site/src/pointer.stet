// The mouse and touch, which drive the same cursor and gestures as the keys do.
import browser
import ./building
import ./choice
import ./cursor
import ./grid { Cell }
import ./hand
import ./level
import ./moving

// A hand slips by up to this many pixels in a click.
const slip = 3.0

// A press turns into a drag when it leaves its square by more than a slip.
type Press = released | on_square(Cell) | dragging

var press = Press.released

// The mouse is followed from where it went down, so that scrolling is never taken for a move.
var origin = PointerEvent {}

// How far the page was scrolled then. It's kept long enough for that, or the drawing would jump
// when the panels under it shrink.
pub var scrolled = 0.0

pub fn down(event: PointerEvent) {
  if event.button != 0 { return }
  @origin = event
  @scrolled = window.scroll_y
  cell = square_under(event)
  document.element("div#plan").focus(prevent_scroll: true)

  // If a gesture was begun by a key or a button, a click finishes it.
  @press = if hand.held is none { :on_square(cell) } else { :dragging }
  moving.press_on(cell)
}

pub fn move(event: PointerEvent) {
  if @press == :released or event.id != @origin.id { return }
  cell = square_under(event)
  if @press is :on_square(start) and start != cell and start == cursor.at and is_far(event) {
    if level.current.can_stand_at(start) { building.grab() } else { building.begin_room() }
    @press = :dragging
  }

  if @press == :dragging and hand.held is not none and cell != cursor.at { moving.go_to(cell) }
}

pub fn up() {
  if @press == :dragging {
    building.finish()
    hand.let_go()
  } else if @press != :released {
    choice.note(:clicked)
  }

  @press = :released
}

pub fn cancel() {
  if @press == :dragging { building.cancel() }
  @press = :released
}

fn travel(event: PointerEvent) -> (F64, F64) {
  (event.client_x - @origin.client_x, event.client_y - @origin.client_y)
}

fn is_far(event: PointerEvent) -> Bool {
  (dx, dy) = travel(event)
  max(dx.abs(), dy.abs()) > slip
}

fn square_under(event: PointerEvent) -> Cell {
  (dx, dy) = travel(event)
  x = ((@origin.x + dx) / @origin.width * F64(grid.columns + 2)).floor()
  y = ((@origin.y + dy) / @origin.height * F64(grid.rows + 2)).floor()
  Cell { x: x.to_int_clamped(1, grid.columns), y: y.to_int_clamped(1, grid.rows) }
}
