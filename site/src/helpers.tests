import ./grid { Area, Cell, Column, Row }
import ./plan { Door, Plan, Room }

pub fn at(x: Column, y: Row) -> Cell { Cell { x, y } }

pub fn room(name: Str, from: Cell, to: Cell) -> Room {
  Room { name, floor: Area.between(from, to) }
}

// Three rooms of 5 by 5 in a row, with open doors at (6, 3) and (12, 3).
pub fn three_rooms() -> Plan {
  Plan {
    ..Plan(),
    rooms: [
      room("West", at(1, 1), at(5, 5)),
      room("Middle", at(7, 1), at(11, 5)),
      room("East", at(13, 1), at(17, 5)),
    ],
    doors: [Door { at: at(6, 3) }, Door { at: at(12, 3) }],
  }
}
