import ./generated { any_level }
import ./helpers { at, maze, room, three_rooms }

// In the lowest band, a sound loses just 1 dB a step, and 10 dB more at a closed door.
fn drone(cell: Cell) -> Sound {
  Sound { ..Sound(:humming, cell), loudness: 60, pitch: Pitch { low: 0, high: 0 } }
}

test "in its own room, a sound fades with the straight distance" {
  field = Field(three_rooms(), drone(at(1, 1)))
  expect field.arrival(at(1, 1)) == Arrival { level: 600, doorway: none }
  expect field.arrival(at(4, 5)) == Arrival { level: 550, doorway: none }
}

test "from another room, it comes from the last doorway" {
  field = Field(three_rooms(), drone(at(2, 3)))
  expect field.arrival(at(9, 3)) == Arrival { level: 600 - 70 - 20, doorway: at(6, 3) }
  expect field.arrival(at(12, 3)) == Arrival { level: 600 - 100 - 20, doorway: at(6, 3) }
  expect field.arrival(at(14, 3)) == Arrival { level: 600 - 120 - 40, doorway: at(12, 3) }
  expect field.path_from(at(14, 3)) == [at(14, 3), at(12, 3), at(6, 3), at(2, 3)]
}

test "it goes round the corner, and not through the wall" {
  // Each leg is 2.2 steps, and two thirds of the second is sideways.
  heard = Field(three_rooms(), drone(at(5, 1))).arrival(at(7, 1))
  expect heard == Arrival { level: 600 - 22 - 20 - 22 - 40, doorway: at(6, 3) }
}

test "a room with no door is silent" {
  field = Field(Plan { ..three_rooms(), doors: [] }, drone(at(5, 3)))
  expect field.arrival(at(7, 3)).level == 0 and field.path_from(at(7, 3)).is_empty()
}

test "distance and a closed door take more from a high sound than from a low one" {
  var level = three_rooms()
  level.doors[0].state = :closed
  whistle = Sound { ..drone(at(4, 3)), pitch: Pitch { low: 7, high: 7 } }
  expect Field(level, drone(at(4, 3))).arrival(at(8, 3)).level == 600 - 40 - 20 - 100
  expect Field(level, whistle).arrival(at(8, 3)).level == 600 - 68 - 20 - 240
}

test "a humming door is heard straight from both sides, even when it's closed" {
  var level = three_rooms()
  level.doors[0].state = :closed
  field = Field(level, drone(at(6, 3)))
  expect field.arrival(each(at(4, 3), at(8, 3))) == Arrival { level: 580, doorway: none }
}

test "closing the near door moves the sound to the far one" {
  var level = three_rooms()
  level.doors = [Door { at: at(6, 1) }, Door { at: at(6, 4) }]
  expect Field(level, drone(at(2, 1))).arrival(at(10, 1)).doorway == at(6, 1)
  level.doors[0].state = :closed
  expect Field(level, drone(at(2, 1))).arrival(at(10, 1)).doorway == at(6, 4)
}

// A slow model, which follows every chain of doors until the sound has faded. It returns each way
// to the listener, as its level and its path from the listener back to the source.
fn every_way(
  plan: Plan,
  pitch: Pitch,
  floor: Area,
  path: List<Cell>,
  level: Int,
  listener: Cell,
) -> List<(Int, List<Cell>)> {
  var ways = List<(Int, List<Cell>)>()
  for to in plan.doors.map(door => door.at) + [listener] {
    if not floor.touches(to) or path.has(to) { continue }
    bend = if path.size == 1 { 0 } else { bend_loss(path[0], floor, to) }
    left = level - travel_loss(pitch, path[0], to) - bend
    if left <= 0 { continue }
    if to == listener {
      ways.push((left, [to] + path))
      continue
    }

    is_open = plan.doors.any(door => door.at == to and door.is_open())
    for beyond in plan.rooms_touching(to).filter(other => other.floor != floor) {
      ways += every_way(
        plan,
        pitch,
        beyond.floor,
        [to] + path,
        left - door_loss(pitch, is_open),
        listener,
      )
    }
  }

  ways
}

test "a sound takes the loudest of all the ways, and comes from that way's last door" (
  seed: u16,
  from: u16,
  to: u16,
  pitch: Pitch,
) {
  plan = maze(seed)
  places = plan.standing_places()
  sound = Sound { ..drone(places[from % places.size]), pitch }
  listener = places[Int(to) * 37 % places.size]
  homes = plan.rooms_touching(sound.at)
  if homes.any(home => home.floor.touches(listener)) { return }

  ways = homes.flat_map(home => every_way(plan, pitch, home.floor, [sound.at], 600, listener))
  field = Field(plan, sound)
  heard = field.arrival(listener)
  expect heard.level == (ways.map(way => way.0).max() else 0)
  if heard.level > 0 {
    path = field.path_from(listener)
    expect ways.has((heard.level, path)) and heard.doorway == path[1]
  }
}

// The proofs take the three losses from the code, so this second model works them out afresh.
fn plain_travel(sound: Sound, from: Cell, to: Cell) -> Int {
  squared = 100 * ((from.x - to.x).pow(2) + (from.y - to.y).pow(2))
  var tenths = 10 * max((from.x - to.x).abs(), (from.y - to.y).abs())
  while tenths * (tenths + 1) < squared { tenths += 1 }
  tenths + tenths * (sound.pitch.low + sound.pitch.high) / 20
}

fn plain_door(sound: Sound, door: Door) -> Int {
  if door.is_open() { 20 } else { 120 + 10 * (sound.pitch.low + sound.pitch.high) }
}

// The sound as it enters a room. It starts out at its source, where it has nothing to turn out of.
data Entrance { at: Cell, floor: Area, level: Int }

fn left_at(sound: Sound, entrance: Entrance, to: Cell) -> Int {
  (dx, dy) = ((to.x - entrance.at.x).abs(), (to.y - entrance.at.y).abs())
  is_side_door = entrance.at.x < entrance.floor.west or entrance.at.x > entrance.floor.east
  bend = if entrance.at == sound.at {
    0
  } else {
    60 * (if is_side_door { dy } else { dx }) / (dx + dy)
  }

  entrance.level - plain_travel(sound, entrance.at, to) - bend
}

// Keeps going through doors, even back into the sound's own room, while that makes it louder there.
fn entrances(plan: Plan, sound: Sound) -> List<Entrance> {
  var waiting = plan.rooms_touching(sound.at)
    .map(home => Entrance { at: sound.at, floor: home.floor, level: 10 * sound.loudness })
  var found = List<Entrance>()
  while waiting.pop() is some(next) {
    is_beaten = found.any(
      known => (known.at, known.floor) == (next.at, next.floor) and known.level >= next.level
    )
    if is_beaten or next.level <= 0 { continue }
    found.push(next)
    for door in plan.doors.filter(door => door.at != next.at and next.floor.touches(door.at)) {
      level = left_at(sound, next, door.at) - plain_door(sound, door)
      for beyond in plan.rooms_touching(door.at).filter(other => other.floor != next.floor) {
        waiting.insert(0, Entrance { at: door.at, floor: beyond.floor, level })
      }
    }
  }

  found
}

test "on levels of every shape, each square's level and doorway are those of a model" (seed: u16) {
  plan = any_level(seed)
  sound = plan.sounds.first() else return
  (field, ways_in) = (Field(plan, sound), entrances(plan, sound))
  for place in plan.standing_places() {
    heard = field.arrival(place)
    offers = ways_in
      .filter(way => way.floor.touches(place) and (way.at != place or place == sound.at))
      .map(way => (left_at(sound, way, place), way.at))
    expect heard.level == max(0, offers.map(offer => offer.0).max() else 0)
    if heard.level > 0 {
      expect offers.has((heard.level, heard.doorway else sound.at))
    }
  }
}

test "the line that's drawn for a sound goes through the doors that gave it its level" (seed: u16) {
  plan = any_level(seed)
  sound = plan.sounds.first() else return
  field = Field(plan, sound)
  for place in plan.standing_places().filter(place => field.arrival(place).level > 0) {
    path = field.path_from(place).reversed()
    expect path[0] == sound.at and path[path.size - 1] == place
    expect path[path.size - 2] == (field.arrival(place).doorway else sound.at)
    var level = 10 * sound.loudness
    for index in 1..path.size {
      (from, to) = (path[index - 1], path[index])
      shared = plan.rooms_touching(from).first_where(one => one.floor.touches(to))
        else panic("the line goes through a wall")
      level = left_at(sound, Entrance { at: from, floor: shared.floor, level }, to)
      if index == path.size - 1 { break }
      door = plan.door_at(to) else panic("the line turns where there's no door")
      level -= plain_door(sound, plan.doors[door])
    }

    expect level == field.arrival(place).level
  }
}

test "the loudest sound gets through a long row of rooms, for as long as any of it is left" {
  // The rooms are one square each, so each takes 2 dB at its door and 2 dB for its two steps.
  var level = Plan(), cells = List<Cell>()
  for x in 1..=31 { cells.push(at(x, 1)) }
  cells.push(at(31, 2))
  for x in reverse 17..=31 { cells.push(at(x, 3)) }
  for index, cell in cells {
    if index % 2 == 0 {
      level.rooms.push(room("", cell, cell))
    } else {
      level.doors.push(Door { at: cell })
    }
  }

  field = Field(level, Sound { ..drone(at(1, 1)), loudness: 90 })
  expect level.flaw() is none
  expect field.arrival(at(31, 1)) == Arrival { level: 900 - 15 * 40, doorway: at(30, 1) }

  // Each of the two corners is 1.4 steps, and half of it is sideways.
  expect field.arrival(at(21, 3))
    == Arrival { level: 900 - 21 * 40 + 2 * (20 - 14 - 30), doorway: at(22, 3) }
  expect field.arrival(at(19, 3)).level == 0
}
