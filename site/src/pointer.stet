// The mouse and touch, which drive the same cursor and gestures as the keys do.
import ./building
import ./editor
import ./grid { Cell }
import ./level

// A press turns into a drag when it leaves its square.
type Press = released | on_square(Cell) | dragging

var press = Press.released

pub fn down(event: PointerEvent) {
  if event.button != 0 { return }
  cell = square_under(event)
  editor.focus_plan()

  // If a gesture was begun by a key or a button, a click finishes it.
  @press = if editor.in_hand is none { :on_square(cell) } else { :dragging }
  editor.go_to(cell)
}

pub fn move(event: PointerEvent) {
  cell = square_under(event)
  if @press is :on_square(start) and start != cell and start == editor.cursor {
    if level.current.can_stand_at(start) { building.grab() } else { building.begin_room() }
    @press = :dragging
  }

  if @press == :dragging and editor.in_hand is not none and cell != editor.cursor {
    editor.go_to(cell)
  }
}

pub fn up() {
  if @press == :dragging {
    building.finish()
    editor.let_go()
  }

  @press = :released
}

pub fn cancel() {
  if @press == :dragging { building.cancel() }
  @press = :released
}

fn square_under(event: PointerEvent) -> Cell {
  x = (event.x / event.width * F64(grid.columns + 2)).floor()
  y = (event.y / event.height * F64(grid.rows + 2)).floor()
  Cell { x: x.to_int_clamped(1, grid.columns), y: y.to_int_clamped(1, grid.rows) }
}
