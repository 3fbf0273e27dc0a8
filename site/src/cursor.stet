// Where the maker is on the plan.
import ./grid { Cell }

pub var at = Cell { x: 15, y: 4 }

// The step of the route that the cursor was put at, if any. A route can cross a square twice, so
// the square alone can't say.
pub var walked_to: Int? = none

// This is for moving.stet alone, which also tells the choice.
pub fn put(cell: Cell, step: Int? = none) {
  @at = cell
  @walked_to = step
}

// The keys drive the cursor only while the plan has the focus.
pub fn focus_plan() { Window.focus("plan") }
