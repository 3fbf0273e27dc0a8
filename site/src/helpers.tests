import random
import ./grid { Area, Cell, Column, Row }
import ./plan { Door, Plan, Room, Stop, StopChange }
import ./sample
import ./sound { Character, Loudness, Pitch, Role, Sound }

// It was downloaded before there were locks, changes or ducking, which have to leave it the same.
pub const sample_report: [u8] = embed "golden/sample_report.txt"

pub fn at(x: Column, y: Row) -> Cell { Cell { x, y } }

pub fn stop_at(x: Column, y: Row, changes: List<StopChange> = []) -> Stop {
  Stop { at: at(x, y), changes }
}

pub fn stops_on(cells: [Cell]) -> List<Stop> { cells.map(cell => Stop { at: cell }) }

pub fn room(name: Str, from: Cell, to: Cell) -> Room {
  Room { name, floor: Area.between(from, to) }
}

// Three rooms of 5 by 5 in a row, with open doors at (6, 3) and (12, 3).
pub fn three_rooms() -> Plan {
  Plan {
    ..Plan(),
    rooms: [
      room("West", at(1, 1), at(5, 5)),
      room("Middle", at(7, 1), at(11, 5)),
      room("East", at(13, 1), at(17, 5)),
    ],
    doors: [Door { at: at(6, 3) }, Door { at: at(12, 3) }],
  }
}

// Twelve rooms of 4 by 4. The seed decides which shared walls have doors, and which are open.
pub fn maze(seed: u16) -> Plan {
  var rng = random.new(seed), level = Plan()
  for index in 0..12 {
    (x, y) = (1 + index % 4 * 5, 1 + index / 4 * 5)
    level.rooms.push(room("Room {index}", at(x, y), at(x + 3, y + 3)))
  }

  for cell in every_cell() {
    if plan.floors_beside(level.rooms, cell) is not none and rng.below(4) == 0 {
      level.doors.push(Door { at: cell, state: if rng.below(4) > 0 { :open } else { :closed } })
    }
  }

  level
}

pub fn every_cell() -> List<Cell> { Area.between(at(1, 1), at(32, 18)).cells() }

// A sound on row 3. It's in the lowest band, so it loses just 1 dB a step, and 2 dB at an open
// door.
pub fn low(
  name: Str,
  x: Column,
  loudness: Loudness,
  character: Character,
  role: Role = :landmark,
) -> Sound {
  Sound { name, at: at(x, 3), loudness, character, role, pitch: Pitch { low: 0, high: 0 } }
}

// The three rooms, with a route straight through them along row 3. So step 5 is in column 5.
pub fn straight_walk(sounds: List<Sound>) -> Plan {
  Plan { ..three_rooms(), sounds, stops: [stop_at(1, 3), stop_at(17, 3)] }
}

// The level with just these sounds ducking the others.
pub fn with_duckers(take level: Plan, duckers: [Int]) -> Plan {
  for index, edit sound in level.sounds { sound.ducks_others = duckers.has(index) }
  level
}

// The sample with a stop 5 on stop 1's square. Stop 4 turns Music box off and closes door 5.
pub fn fetch_and_return() -> Plan {
  var level = sample.clockmakers_house()
  level.stops[3].changes = [:sound(6, false), :door(4, :closed)]
  level.stops.push(stop_at(3, 9))
  level
}

// Fountain reaches every step, unless Radio ducks it.
pub fn hall_with_radio() -> Plan {
  Plan {
    ..Plan(),
    rooms: [room("Hall", at(1, 1), at(21, 3))],
    sounds: [
      Sound { ..Sound(:splashing, at(1, 1)), loudness: 62 },
      Sound { ..Sound(:humming, at(18, 1)), name: "Radio", loudness: 35, role: :background },
    ],
    stops: [stop_at(1, 2), stop_at(21, 2)],
  }
}
