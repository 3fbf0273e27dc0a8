import ./helpers { at, maze, room, three_rooms }

// In the lowest band, a sound loses just 1 dB a step, and 10 dB more at a closed door.
fn drone(cell: Cell) -> Sound {
  Sound { ..Sound(:humming, cell), loudness: 60, pitch: Pitch { low: 0, high: 0 } }
}

test "in its own room, a sound fades with the straight distance" {
  field = Field(three_rooms(), drone(at(1, 1)))
  expect field.arrival(at(1, 1)) == Arrival { level: 600, doorway: none }
  expect field.arrival(at(4, 5)) == Arrival { level: 550, doorway: none }
}

test "from another room, it comes from the last doorway" {
  field = Field(three_rooms(), drone(at(2, 3)))
  expect field.arrival(at(9, 3)) == Arrival { level: 600 - 70 - 20, doorway: at(6, 3) }
  expect field.arrival(at(12, 3)) == Arrival { level: 600 - 100 - 20, doorway: at(6, 3) }
  expect field.arrival(at(14, 3)) == Arrival { level: 600 - 120 - 40, doorway: at(12, 3) }
  expect field.path_from(at(14, 3)) == [at(14, 3), at(12, 3), at(6, 3), at(2, 3)]
}

test "it goes round the corner, and not through the wall" {
  // Each leg is 2.2 steps, and two thirds of the second is sideways.
  heard = Field(three_rooms(), drone(at(5, 1))).arrival(at(7, 1))
  expect heard == Arrival { level: 600 - 22 - 20 - 22 - 40, doorway: at(6, 3) }
}

test "a room with no door is silent" {
  field = Field(Plan { ..three_rooms(), doors: [] }, drone(at(5, 3)))
  expect field.arrival(at(7, 3)).level == 0 and field.path_from(at(7, 3)).is_empty()
}

test "distance and a closed door take more from a high sound than from a low one" {
  var level = three_rooms()
  level.doors[0].is_open = false
  whistle = Sound { ..drone(at(4, 3)), pitch: Pitch { low: 7, high: 7 } }
  expect Field(level, drone(at(4, 3))).arrival(at(8, 3)).level == 600 - 40 - 20 - 100
  expect Field(level, whistle).arrival(at(8, 3)).level == 600 - 68 - 20 - 240
}

test "a humming door is heard straight from both sides, even when it's closed" {
  var level = three_rooms()
  level.doors[0].is_open = false
  field = Field(level, drone(at(6, 3)))
  expect field.arrival(each(at(4, 3), at(8, 3))) == Arrival { level: 580, doorway: none }
}

test "closing the near door moves the sound to the far one" {
  var level = three_rooms()
  level.doors = [Door { at: at(6, 1) }, Door { at: at(6, 4) }]
  expect Field(level, drone(at(2, 1))).arrival(at(10, 1)).doorway == at(6, 1)
  level.doors[0].is_open = false
  expect Field(level, drone(at(2, 1))).arrival(at(10, 1)).doorway == at(6, 4)
}

// A slow model, which follows every chain of doors until the sound has faded. It returns each way
// to the listener, as its level and its path from the listener back to the source.
fn every_way(
  plan: Plan,
  pitch: Pitch,
  floor: Area,
  path: List<Cell>,
  level: Int,
  listener: Cell,
) -> List<(Int, List<Cell>)> {
  var ways = List<(Int, List<Cell>)>()
  for to in plan.doors.map(door => door.at) + [listener] {
    if not floor.touches(to) or path.has(to) { continue }
    bend = if path.size == 1 { 0 } else { bend_loss(path[0], floor, to) }
    left = level - travel_loss(pitch, path[0], to) - bend
    if left <= 0 { continue }
    if to == listener {
      ways.push((left, [to] + path))
      continue
    }

    is_open = plan.doors.any(door => door.at == to and door.is_open)
    for beyond in plan.rooms_touching(to).filter(other => other.floor != floor) {
      ways += every_way(
        plan,
        pitch,
        beyond.floor,
        [to] + path,
        left - door_loss(pitch, is_open),
        listener,
      )
    }
  }

  ways
}

test "a sound takes the loudest of all the ways, and comes from that way's last door" (
  seed: u16,
  from: u16,
  to: u16,
  pitch: Pitch,
) {
  plan = maze(seed)
  places = plan.standing_places()
  sound = Sound { ..drone(places[from % places.size]), pitch }
  listener = places[Int(to) * 37 % places.size]
  homes = plan.rooms_touching(sound.at)
  if homes.any(home => home.floor.touches(listener)) { return }

  ways = homes.flat_map(home => every_way(plan, pitch, home.floor, [sound.at], 600, listener))
  field = Field(plan, sound)
  heard = field.arrival(listener)
  expect heard.level == (ways.map(way => way.0).max() else 0)
  if heard.level > 0 {
    path = field.path_from(listener)
    expect ways.has((heard.level, path)) and heard.doorway == path[1]
  }
}
