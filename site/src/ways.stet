// The rule for how a sound reaches a listener, which `Field.arrival` is proved to follow. It speaks
// of the plan's own rooms and doors, and of every way through them, however long.
part of acoustics

// A sound in the listener's room comes straight from its source. Any other has the level of the
// loudest way there, and comes from the last doorway that it passes through on that way.
pub spec fn is_true_arrival(plan: Plan, sound: Sound, listener: Cell, heard: Arrival) -> Bool {
  opaque

  if any room in plan.rooms {
    room.floor.touches(sound.at) and room.floor.touches(listener)
  } {
    return heard.doorway is none and heard.level == max(0, level_along(sound, [], listener))
  }

  none_is_louder = every way: List<Portal> {
    if is_way(plan, sound.at, way, listener) { level_along(sound, way, listener) <= heard.level }
  }

  none_is_louder
    and (heard.level == 0 or any way: List<Portal> {
      is_way(plan, sound.at, way, listener)
        and heard.level == level_along(sound, way, listener)
        and heard.doorway == way[way.size - 1].at
    })
}

// A chain of doorways that leaves the source's room for good, and ends in a room that borders `to`.
// Each leads out of the room that the one before it led into.
spec fn is_way(plan: Plan, source: Cell, way: [Portal], to: Cell) -> Bool {
  last = way.last() else return false
  way[0].from.touches(source)
    and (every portal in way { is_doorway(plan, portal) and not portal.into.touches(source) })
    and (every i in 1..way.size {
      way[i].from == way[i - 1].into and way[i].at != way[i - 1].at
    })
    and last.into.touches(to)
    and last.at != to
}

// One of the plan's doors, with a different room on each side.
spec fn is_doorway(plan: Plan, portal: Portal) -> Bool {
  (any door in plan.doors { door.at == portal.at and door.is_open() == portal.is_open })
    and portal.from != portal.into
    and (any room in plan.rooms { room.floor == portal.from })
    and (any room in plan.rooms { room.floor == portal.into })
    and is_in_side_wall(portal.from, portal.at)
    and is_in_side_wall(portal.into, portal.at)
}

// The sound's loudness, less all that it loses along the way.
spec fn level_along(sound: Sound, way: [Portal], to: Cell) -> Int {
  last = way.last() else return 10 * sound.loudness - travel_loss(sound.pitch, sound.at, to)
  level_along(sound, way[..way.size - 1], last.at)
    - door_loss(sound.pitch, last.is_open)
    - travel_loss(sound.pitch, last.at, to)
    - bend_loss(last.at, last.into, to)
}

pub proof fn sound_takes_the_loudest_way(plan: Plan, sound: Sound, listener: Cell) {
  require are_apart(plan.rooms)

  claim is_true_arrival(plan, sound, listener, Field(plan, sound).arrival(listener))

  field = Field(plan, sound)
  portals_are_the_doorways(plan)
  settled_field_is_true(plan, field, listener)
}
