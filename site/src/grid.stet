// The squares that a level is laid out on. One square is one step of the player's.
import json { Json }

pub const columns = 32
pub const rows = 18

pub type Column = Int where 1 <= it <= columns
pub type Row = Int where 1 <= it <= rows

// Columns count from the west, and rows from the north.
pub data Cell is Json { x: Column, y: Row }

// The cases go clockwise, which `Heading.turn_to` and bearing.stet rely on.
pub table Heading | dx: Int | dy: Int {
  north           | 0       | -1
  east            | 1       | 0
  south           | 0       | 1
  west            | -1      | 0
}

// Counts the quarter turns to the right, from 0 to 3.
pub fn Heading.turn_to(self, other: Heading) -> Int { (Int(other) - Int(self)).floor_mod(4) }

// Returns none past the edge of the grid.
pub fn Cell.moved(self, dx: Int, dy: Int) -> Cell? {
  Cell { x: try Column.of(@x + dx), y: try Row.of(@y + dy) }
}

pub fn Cell.next(self, heading: Heading) -> Cell? { @moved(heading.dx, heading.dy) }

// The straight distance between two squares, in tenths of a step.
pub fn distance(a: Cell, b: Cell) -> Int {
  claim 0 <= result <= 1000

  (dx, dy) = (a.x - b.x, a.y - b.y)
  (F64(dx * dx + dy * dy).sqrt() * 10.0).round().to_int_clamped(0, 1000)
}

// A rectangle of squares, which includes all four of its edges.
pub data Area is Json { west: Column, north: Row, east: Column, south: Row }
  where west <= east and north <= south

pub fn Area.between(a: Cell, b: Cell) -> Area {
  Area { west: min(a.x, b.x), north: min(a.y, b.y), east: max(a.x, b.x), south: max(a.y, b.y) }
}

pub fn Area.width(self) -> Int { @east - @west + 1 }
pub fn Area.depth(self) -> Int { @south - @north + 1 }
pub fn Area.northwest(self) -> Cell { Cell { x: @west, y: @north } }
pub fn Area.southeast(self) -> Cell { Cell { x: @east, y: @south } }

pub fn Area.has(self, cell: Cell) -> Bool {
  @west <= cell.x <= @east and @north <= cell.y <= @south
}

// Whether the square is in the area or in the ring of squares round it.
pub fn Area.touches(self, cell: Cell) -> Bool {
  @west - 1 <= cell.x <= @east + 1 and @north - 1 <= cell.y <= @south + 1
}

// Whether there's at least one square between the two, where a wall can stand.
pub fn Area.is_apart_from(self, other: Area) -> Bool {
  claim result == every cell: Cell { not (@has(cell) and other.touches(cell)) }

  spec nearest = Cell { x: other.west.clamp(@west, @east), y: other.north.clamp(@north, @south) }
  prove @has(nearest)
  @east + 1 < other.west
    or other.east + 1 < @west
    or @south + 1 < other.north
    or other.south + 1 < @north
}

pub fn Area.moved(self, dx: Int, dy: Int) -> Area? {
  Area.between(try @northwest().moved(dx, dy), try @southeast().moved(dx, dy))
}

pub fn Area.cells(self) -> List<Cell> {
  claim every cell: Cell { result.has(cell) == @has(cell) }

  var cells = List<Cell>()
  for y in @north..@south + 1 {
    for x in @west..@east + 1 { cells.push(Cell { x, y }) }
  }

  cells
}
