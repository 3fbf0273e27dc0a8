import ./generated { any_level }
import ./helpers { at, low, stop_at, straight_walk, three_rooms }

fn furnished() -> Plan {
  straight_walk([low("Clock", 2, 50, :ticking), low("Hum", 6, 50, :humming)])
}

test "new things get names of their own" {
  var level = furnished()
  level = apply(level, :add_sound(:ticking, at(1, 1))).plan
  level = apply(level, :add_sound(:humming, at(12, 3))).plan
  expect level.sounds.map(sound => sound.name) == ["Clock", "Hum", "Clock 2", "Humming door"]
  level = apply(level, :add_room(Area.between(at(1, 9), at(2, 9)))).plan
  level = apply(level, :remove(:room(0))).plan
  level = apply(level, :add_room(Area.between(at(5, 9), at(6, 9)))).plan
  expect level.rooms.map(room => room.name) == ["Middle", "East", "Room 4", "Room 5"]
}

test "a moved room takes its contents, and loses a door that no longer fits" {
  moved = apply(furnished(), :move(:room(0), 1, 8)).plan
  expect moved.sounds.map(sound => sound.at) == [at(3, 11)]
  expect moved.stops == [stop_at(2, 11), stop_at(17, 3)]
  expect moved.doors == [Door { at: at(12, 3) }]
}

test "a moved door takes its hum along" {
  moved = apply(furnished(), :move(:door(0), 0, 2)).plan
  expect moved.doors[0].at == at(6, 5) and moved.sounds[1].at == at(6, 5)
}

test "a room that shrinks loses only what's left outside" {
  smaller = apply(furnished(), :resize_room(0, Area.between(at(2, 2), at(5, 5)))).plan
  expect smaller.sounds == furnished().sounds and smaller.stops == [stop_at(17, 3)]
}

test "a change that would spoil the plan is refused with the reason" {
  expect apply(furnished(), :move(:room(0), -1, 0)) fails Flaw.off_the_grid
  expect apply(furnished(), :move(:room(0), 1, 0)) fails Flaw.rooms_touch
  expect apply(furnished(), :move(:door(0), 1, 0)) fails Flaw.stray_door
  expect apply(furnished(), :move(:sound(0), 4, 0)) fails Flaw.two_sounds
  expect apply(three_rooms(), :add_stop(at(6, 1))) fails Flaw.stray_stop
}

// What a stop's changes are to, by a door's square or a sound's name and not by a place in a list.
fn meanings(level: Plan, stop: Stop) -> List<(Cell?, Text)> {
  stop.changes.map(change => match change {
    :door(index, state) => (some(level.doors[index].at), Text(state.name))
    :sound(index, is_on) => (none, "{level.sounds[index].name}:{is_on}")
  })
}

test "whatever an edit takes away, just the changes to that go, and the rest mean what they did" (
  seed: u16,
  pick: u8,
) {
  before = any_level(seed)
  room = pick % before.rooms.size
  corner = before.rooms[room].floor.northwest()
  var edits: List<Change> = [:remove(:room(room)), :resize_room(room, Area.between(corner, corner))]
  if before.doors.size > 0 { edits.push(:remove(:door(pick % before.doors.size))) }
  if before.sounds.size > 0 { edits.push(:remove(:sound(pick % before.sounds.size))) }
  for change in edits {
    after = apply(before, change).plan
    wanted = before.stops.filter(stop => after.can_stand_at(stop.at)).map(stop => {
      meanings(before, stop).filter(((door, words)) => match door {
        some(cell) => after.door_at(cell) is not none
        none => after.sounds.any(sound => words.starts_with("{sound.name}:"))
      })
    })

    expect after.stops.map(stop => meanings(after, stop)) == wanted
  }
}

test "a change follows its stop, its door and its sound when they're moved" {
  var level = furnished()
  level.stops[1].changes = [:door(0, :locked), :door(1, :closed), :sound(1, false)]
  for thing in [Thing.stop(1), Thing.door(0), Thing.sound(0), Thing.room(2)] {
    expect apply(level, :move(thing, 0, 1)).plan.stops[1].changes == level.stops[1].changes
  }

  // West takes door 1 and its hum with it.
  expect apply(level, :move(:room(0), 1, 8)).plan.stops[1].changes == [:door(0, :closed)]
}
