// A change that follows the cursor until it's finished or canceled.
import ./changes { Change }
import ./deeds
import ./grid { Area, Cell }
import ./phrases { name_of, size_of }
import ./plan { Plan, Thing }

// A room stretches from `corner` to the cursor.
pub type Gesture =
  | draw(corner: Cell)
  | resize(room: Int, corner: Cell)
  | carry(thing: Thing, from: Cell)

pub fn Gesture.change(self, cursor: Cell) -> Change {
  match self {
    :draw(corner) => :add_room(Area.between(corner, cursor))
    :resize(room, corner) => :resize_room(room, Area.between(corner, cursor))
    :carry(thing, from) => :move(thing, cursor.x - from.x, cursor.y - from.y)
  }
}

// The squares that the gesture would fill, whether or not it fits there.
pub fn Gesture.area(self, plan: Plan, cursor: Cell) -> Area {
  square = Area.between(cursor, cursor)
  match @change(cursor) {
    :add_room(floor) | :resize_room(_, floor) => floor
    :move(:room(index), dx, dy) => plan.rooms[index].floor.moved(dx, dy) else square
    else => square
  }
}

// Says how far the gesture has got, and what finishing it here would cost or why it can't be done.
pub fn Gesture.progress(self, plan: Plan, cursor: Cell) -> Text {
  state = match self {
    :draw(_) => "New room, {size_of(@area(plan, cursor))}."
    :resize(room, _) => "Resizing {name_of(plan, :room(room))}, {size_of(@area(plan, cursor))}."
    :carry(thing, from) =>
      "Carrying {name_of(plan, thing)}, {deeds.offset(cursor.x - from.x, cursor.y - from.y)}."
  }

  outcome = changes.apply(plan, @change(cursor)) catch flaw { return "{state} {flaw.message}" }
  state + deeds.losses(outcome)
}

// The floor's corner that's nearest to the square, and the one opposite.
pub fn corners_from(floor: Area, cell: Cell) -> (Cell, Cell) {
  (near_x, far_x) = if 2 * cell.x < floor.west + floor.east {
    (floor.west, floor.east)
  } else {
    (floor.east, floor.west)
  }

  (near_y, far_y) = if 2 * cell.y < floor.north + floor.south {
    (floor.north, floor.south)
  } else {
    (floor.south, floor.north)
  }

  (Cell { x: near_x, y: near_y }, Cell { x: far_x, y: far_y })
}
