import ./helpers { at, low, straight_walk, three_rooms }

fn furnished() -> Plan {
  straight_walk([low("Clock", 2, 50, :ticking), low("Hum", 6, 50, :humming)])
}

test "new things get names of their own" {
  var level = furnished()
  level = apply(level, :add_sound(:ticking, at(1, 1)))
  level = apply(level, :add_sound(:humming, at(12, 3)))
  expect level.sounds.map(sound => sound.name) == ["Clock", "Hum", "Clock 2", "Humming door"]
  level = apply(level, :add_room(Area.between(at(1, 9), at(2, 9))))
  level = apply(level, :remove(:room(0)))
  level = apply(level, :add_room(Area.between(at(5, 9), at(6, 9))))
  expect level.rooms.map(room => room.name) == ["Middle", "East", "Room 4", "Room 5"]
}

test "a moved room takes its contents, and loses a door that no longer fits" {
  moved = apply(furnished(), :move(:room(0), 1, 8))
  expect moved.sounds.map(sound => sound.at) == [at(3, 11)]
  expect moved.stops == [at(2, 11), at(17, 3)]
  expect moved.doors == [Door { at: at(12, 3) }]
}

test "a moved door takes its hum along" {
  moved = apply(furnished(), :move(:door(0), 0, 2))
  expect moved.doors[0].at == at(6, 5) and moved.sounds[1].at == at(6, 5)
}

test "a room that shrinks loses only what's left outside" {
  smaller = apply(furnished(), :resize_room(0, Area.between(at(2, 2), at(5, 5))))
  expect smaller.sounds == furnished().sounds and smaller.stops == [at(17, 3)]
}

test "a change that would spoil the plan is refused with the reason" {
  expect apply(furnished(), :move(:room(0), -1, 0)) fails Flaw.off_the_grid
  expect apply(furnished(), :move(:room(0), 1, 0)) fails Flaw.rooms_touch
  expect apply(furnished(), :move(:door(0), 1, 0)) fails Flaw.stray_door
  expect apply(furnished(), :move(:sound(0), 4, 0)) fails Flaw.two_sounds
  expect apply(three_rooms(), :add_stop(at(6, 1))) fails Flaw.stray_stop
}
