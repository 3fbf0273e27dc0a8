// Levels of every shape, for the tests that compare the code with a slow model.
import random
import ./grid { Area, Cell }
import ./helpers { at, every_cell, stops_on }
import ./plan { Door, DoorState, Plan, Room, StopChange }
import ./sound { Character, Pitch, Role, Sound }
import ./survey { Survey }

// Rooms of any size down to one square, which may share several doors or none. Sounds and stops
// are often in doorways, stops often share a square, and the sounds have just three characters, so
// that many are alike. In half of the levels, some of the sounds may duck the others.
pub fn any_level(seed: u16) -> Plan {
  var rng = random.new(seed), level = Plan()
  whole = Area.between(at(1, 1), at(12 + rng.below(21), 7 + rng.below(12)))
  for floor in divided(whole, 4, edit rng) {
    if level.rooms.size > 0 and rng.below(10) == 0 { continue }
    level.rooms.push(Room { name: "Room {level.rooms.size + 1}", floor })
  }

  var walls = every_cell().filter(cell => plan.floors_beside(level.rooms, cell) is not none)
  rng.shuffle(edit walls)
  walls.truncate(min(rng.below(3 * level.rooms.size + 2), plan.most_doors))
  for cell in walls {
    level.doors.push(Door { at: cell, state: if rng.below(3) > 0 { :open } else { :closed } })
  }

  for cell in some_places(level, rng.below(13), edit rng) {
    (one, other) = (rng.below(8), rng.below(8))
    level.sounds.push(Sound {
      name: "Sound {level.sounds.size + 1}",
      at: cell,
      character: Character.all[rng.below(3)],
      loudness: 35 + rng.below(if rng.below(3) == 0 { 56 } else { 25 }),
      pitch: Pitch { low: min(one, other), high: max(one, other) },
      role: Role.all[rng.below(3)],
    })
  }

  level.stops = stops_on(some_places(level, rng.below(7), edit rng))
  for edit door in level.doors {
    if door.state == :closed and rng.below(2) == 0 { door.state = :locked }
  }

  for edit sound in level.sounds { sound.is_on = rng.below(6) > 0 }
  for _ in 0..min(rng.below(3), level.stops.size) {
    (again, count) = (rng.below(level.stops.size), level.stops.size)
    level.stops.insert(if rng.below(2) == 0 { again } else { count }, copy level.stops[again])
  }

  for edit stop in level.stops {
    stop.changes = some_changes(level.doors.size, level.sounds.size, edit rng)
  }

  if rng.below(2) == 0 {
    for edit sound in level.sounds { sound.ducks_others = rng.below(3) == 0 }
  }

  level
}

// The first seed from `start` on whose level has what a test needs. Many have little to hear, or
// hardly any route.
pub fn find_seed(start: Int, is_wanted: fn(Plan) -> Bool) -> u16 {
  var seed = u16(start)
  while not is_wanted(any_level(seed)) { seed += 1 }
  seed
}

// They're in no special order, as they may be in a file. A third of the stops have none.
fn some_changes(doors: Int, sounds: Int, edit rng: random.Rng) -> List<StopChange> {
  var changes = List<StopChange>()
  for door in 0..doors { changes.push(:door(door, DoorState.all[rng.below(3)])) }
  for sound in 0..sounds { changes.push(:sound(sound, rng.below(2) == 0)) }
  rng.shuffle(edit changes)
  changes.truncate([0, 2, 8][rng.below(3)])
  changes
}

// Cuts the area in two with a wall, and then each part, up to `depth` times.
fn divided(area: Area, depth: Int, edit rng: random.Rng) -> List<Area> {
  if depth == 0 or max(area.width(), area.depth()) < 3 { return [area] }
  (one, other) = if area.width() > area.depth() {
    wall = area.west + 1 + rng.below(area.width() - 2)
    (Area { ..area, east: wall - 1 }, Area { ..area, west: wall + 1 })
  } else {
    wall = area.north + 1 + rng.below(area.depth() - 2)
    (Area { ..area, south: wall - 1 }, Area { ..area, north: wall + 1 })
  }

  divided(one, depth - 1, edit rng) + divided(other, depth - 1, edit rng)
}

fn some_places(level: Plan, most: Int, edit rng: random.Rng) -> List<Cell> {
  (anywhere, doorways) = (level.standing_places(), level.doors.map(door => door.at))
  var places = List<Cell>()
  for _ in 0..most {
    choices = if doorways.size > 0 and rng.below(5) == 0 { doorways } else { anywhere }
    place = choices[rng.below(choices.size)]
    if not places.has(place) { places.push(place) }
  }

  places
}

test "a generated level is one that a person could make" (seed: u16) {
  expect any_level(seed).flaw() is none
}

test "generated levels often have each kind of warning, and the awkward shapes" {
  levels = List.filled_by(40, seed => any_level(u16(seed)))
  surveys = levels.map(level => Survey(level))
  for kind in ["silence", "drowned", "alike", "missed", "no-way"] {
    expect surveys.count(found => found.warnings.any(warning => warning.kind() == kind)) >= 5
  }

  expect surveys.count(found => found.route.arrivals.size >= 3) >= 5
  expect surveys.count(found => found.route.is_locked_out) >= 3
  expect surveys.count(found => found.level_at(found.heard.size - 1) != found.plan) >= 10
  expect surveys.count(found => found.heard.any(here => here.any(one => one.is_ducked))) >= 5
  expect levels.count(level => level.rooms.any(room => room.floor.width() == 1)) >= 5
  expect levels.count(level => level.sounds.any(sound => level.door_at(sound.at) is not none)) >= 5
  expect levels.count(level => level.stops.any(stop => level.door_at(stop.at) is not none)) >= 5
}
