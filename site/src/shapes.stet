// The drawing's geometry. A square is 10 units wide, and column 0 and row 0 are for outer walls.
import ./grid { Area, Cell }

pub const width = 10 * (grid.columns + 2)
pub const height = 10 * (grid.rows + 2)

pub fn middle(line: Int) -> Int { 10 * line + 5 }

// A transform that puts the origin in the middle of the square.
pub fn centered_on(cell: Cell) -> Text { "translate({middle(cell.x)} {middle(cell.y)})" }

// The points of a line through the middles of the squares.
pub fn line_through(cells: [Cell]) -> Text {
  cells.map(cell => "{middle(cell.x)},{middle(cell.y)}").join(" ")
}

// A path round the area, which is `margin` units outside it.
pub fn outline(area: Area, margin: Int = 0) -> Text {
  (across, down) = (10 * area.width() + 2 * margin, 10 * area.depth() + 2 * margin)
  "M{10 * area.west - margin} {10 * area.north - margin}h{across}v{down}h{-across}z"
}

pub fn squares(cells: [Cell]) -> Text {
  cells.map(cell => outline(Area.between(cell, cell))).join("")
}
