// Which way one square lies from another.
import ./grid { Cell, Heading }

// The cases go clockwise. `to_player` is the direction for someone who faces north.
pub table Bearing | to_player: Str {
  north           | "ahead"
  northeast       | "ahead right"
  east            | "to the right"
  southeast       | "behind right"
  south           | "behind"
  southwest       | "behind left"
  west            | "to the left"
  northwest       | "ahead left"
}

// The nearest of the eight points of the compass, or none if the squares are the same.
pub fn bearing_between(from: Cell, to: Cell) -> Bearing? {
  claim (result is none) == (from == to)

  (dx, dy) = (to.x - from.x, to.y - from.y)
  compass_point(lean(dx, dy), lean(dy, dx))
}

// The sign of `along`, or 0 if the line is within 22.5 degrees of the other axis.
fn lean(along: Int, across: Int) -> Int {
  if 1000 * along.abs() <= 414 * across.abs() { 0 } else if along > 0 { 1 } else { -1 }
}

table compass_point(eastward: Int, southward: Int) -> Bearing? {
  0  | -1 => :north
  1  | -1 => :northeast
  1  | 0  => :east
  1  | 1  => :southeast
  0  | 1  => :south
  -1 | 1  => :southwest
  -1 | 0  => :west
  -1 | -1 => :northwest
  _  | _  => none
}

// The same direction, with the plan turned so that the player faces north.
pub fn Bearing.seen_facing(self, facing: Heading) -> Bearing {
  Bearing.all[(Int(self) - 2 * Int(facing)).floor_mod(8)]
}
