// The lemmas behind ways.stet. In a settled field, each portal's level is the most that any portal
// before it supplies. So no way beats it, and following the best suppliers back finds a way.
part of acoustics

spec fn are_the_doorways(plan: Plan, portals: [Portal]) -> Bool {
  every portal: Portal { portals.has(portal) == is_doorway(plan, portal) }
}

proof fn a_wall_has_two_sides(a: Area, b: Area, c: Area, cell: Cell) {
  require is_in_side_wall(a, cell) and is_in_side_wall(b, cell) and is_in_side_wall(c, cell)

  claim not (a.is_apart_from(b) and a.is_apart_from(c) and b.is_apart_from(c))
}

proof fn both_ways_are_all(plan: Plan, door: Door, portal: Portal) {
  require are_apart(plan.rooms) and plan.doors.has(door)

  claim both_ways(plan.rooms, door).has(portal)
    == (is_doorway(plan, portal) and portal.at == door.at and portal.is_open == door.is_open())

  if floors_beside(plan.rooms, door.at) is some((one, other))
      and is_doorway(plan, portal)
      and portal.at == door.at {
    // No third room can be beside the door, so the two that were found are the portal's.
    a_wall_has_two_sides(one, other, portal.into, door.at)
  }
}

proof fn portals_are_the_doorways(plan: Plan) {
  require are_apart(plan.rooms)

  claim are_the_doorways(plan, all_portals(plan.rooms, plan.doors))

  prove every door in plan.doors, portal: Portal {
    both_ways(plan.rooms, door).has(portal)
      == (is_doorway(plan, portal) and portal.at == door.at and portal.is_open == door.is_open())
  } by {
    both_ways_are_all(plan, door, portal)
  }
}

proof fn no_way_is_louder(plan: Plan, field: Field, way: [Portal], to: Cell, within: Area?) {
  require are_the_doorways(plan, field.portals) and is_way(plan, field.sound.at, way, to)
  require within is none or within == way[way.size - 1].into

  claim level_along(field.sound, way, to)
    <= loudest_spill(field.portals, field.levels, field.sound.pitch, to, within).level

  last = way[way.size - 1]
  earlier = way[..way.size - 1]
  if earlier.size > 0 { no_way_is_louder(plan, field, earlier, last.at, last.from) }
  prove field.portals.has(last)
  if field.portals.find(last) is some(index) {
    prove level_along(field.sound, earlier, last.at) - door_loss(field.sound.pitch, last.is_open)
      <= field.levels[index]
  }
}

// The portals that the sound passes through, up to and including this one.
spec fn way_through(field: Field, index: Int) -> [Portal] {
  require 0 <= index < field.portals.size
  decreases 900 - field.levels[index]

  portal = field.portals[index]
  best = loudest_spill(field.portals, field.levels, field.sound.pitch, portal.at, portal.from)
  if is_fed_directly(portal, field.sound) or best.level <= field.levels[index] { return [portal] }
  way_through(field, best.portal) + [portal]
}

proof fn the_way_is_real(plan: Plan, field: Field, index: Int, to: Cell) {
  require are_the_doorways(plan, field.portals) and 0 <= index < field.portals.size
  require not field.portals[index].into.touches(field.sound.at)
  require spill(field.portals[index], field.levels[index], field.sound.pitch, to, none) > 0
  decreases 900 - field.levels[index]

  spec way = way_through(field, index)
  claim is_way(plan, field.sound.at, way, to) and way[way.size - 1] == field.portals[index]
  claim way.size <= 900 - field.levels[index]
  claim level_along(field.sound, way, to)
    == spill(field.portals[index], field.levels[index], field.sound.pitch, to, none)

  portal = field.portals[index]
  if not is_fed_directly(portal, field.sound) {
    best = loudest_spill(field.portals, field.levels, field.sound.pitch, portal.at, portal.from)
    the_way_is_real(plan, field, best.portal, portal.at)
    prove way[..way.size - 1] == way_through(field, best.portal)
  }
}

proof fn settled_field_is_true(plan: Plan, field: Field, listener: Cell) {
  require are_the_doorways(plan, field.portals)
    and field.rooms == plan.rooms_touching(field.sound.at)

  claim is_true_arrival(plan, field.sound, listener, field.arrival(listener))

  best = loudest_spill(field.portals, field.levels, field.sound.pitch, listener, none)
  prove every way: List<Portal> {
    if is_way(plan, field.sound.at, way, listener) {
      level_along(field.sound, way, listener) <= best.level
    }
  } by {
    no_way_is_louder(plan, field, way, listener, none)
  }

  if not field.is_in_room_with(listener) and best.level > 0 {
    the_way_is_real(plan, field, best.portal, listener)
  }
}
