// The level that a new visitor sees. It has one of each of the three main faults, to find and mend.
import ./grid { Area, Cell, Column, Row }
import ./plan { Door, Plan, Room, Stop }
import ./sound { Character, Loudness, Role, Sound }

pub fn clockmakers_house() -> Plan {
  Plan {
    name: "The clockmaker's house",
    rooms: [
      Room { name: "Courtyard", floor: Area { west: 1, north: 1, east: 10, south: 10 } },
      Room { name: "Hall", floor: Area { west: 12, north: 2, east: 21, south: 8 } },
      Room { name: "Library", floor: Area { west: 23, north: 1, east: 32, south: 8 } },
      Room { name: "Passage", floor: Area { west: 28, north: 10, east: 30, south: 17 } },
      Room { name: "Workshop", floor: Area { west: 16, north: 12, east: 26, south: 18 } },
      Room { name: "Vault", floor: Area { west: 7, north: 13, east: 14, south: 18 } },
    ],
    doors: [
      Door { at: at(11, 6) },
      Door { at: at(22, 6) },
      Door { at: at(29, 9), state: :closed },
      Door { at: at(27, 16), state: :closed },
      Door { at: at(15, 16) },
    ],
    sounds: [
      placed("Fountain", at(6, 4), :splashing, 56),
      placed("Hall clock", at(18, 3), :ticking, 50),
      placed("Mantel clock", at(26, 3), :ticking, 48),
      placed("Fireplace", at(32, 5), :crackling, 48),
      placed("Humming door", at(27, 16), :humming, 35),
      placed("Bellows", at(22, 14), :whooshing, 50),
      placed("Music box", at(10, 15), :chiming, 49, role: :clue),
    ],
    stops: [at(3, 9), at(29, 6), at(29, 16), at(10, 16)].map(cell => Stop { at: cell }),
  }
}

fn at(x: Column, y: Row) -> Cell { Cell { x, y } }

fn placed(
  name: Str,
  cell: Cell,
  character: Character,
  loudness: Loudness,
  role: Role = :landmark,
) -> Sound {
  Sound { ..Sound(character, cell), name, loudness, role }
}

expect clockmakers_house().flaw() is none
