// The lemmas behind the rules about doors in acoustics.stet. Those for closing a door follow
// the code: each stage, given no more sound and no more open doors, passes no more sound on.
part of acoustics

spec fn is_no_wider(before: Portal, after: Portal) -> Bool {
  after.at == before.at
    and after.from == before.from
    and after.into == before.into
    and (before.is_open or not after.is_open)
}

spec fn are_no_wider(before: [Portal], after: [Portal]) -> Bool {
  after.size == before.size and every i in 0..after.size { is_no_wider(before[i], after[i]) }
}

spec fn are_no_louder(loud: [Level], quiet: [Level]) -> Bool {
  quiet.size == loud.size and every i in 0..quiet.size { quiet[i] <= loud[i] }
}

// This is `portals_of` with no limit on the list's size, so an induction can call it freely.
spec fn all_portals(rooms: [Room], doors: [Door]) -> [Portal] {
  doors.flat_map(door => both_ways(rooms, door))
}

proof fn closing_narrows_portals(rooms: [Room], before: [Door], after: [Door]) {
  require only_closes(before, after)

  claim are_no_wider(all_portals(rooms, before), all_portals(rooms, after))

  last = before.size - 1
  if last >= 0 {
    closing_narrows_portals(rooms, before[..last], after[..last])
  }
}

proof fn spills_are_no_louder(
  before: [Portal],
  after: [Portal],
  loud: [Level],
  quiet: [Level],
  pitch: Pitch,
  to: Cell,
  within: Area?,
) {
  require are_no_wider(before, after) and are_no_louder(loud, quiet) and loud.size == before.size

  claim loudest_spill(after, quiet, pitch, to, within).level
    <= loudest_spill(before, loud, pitch, to, within).level
}

// One round keeps the quieter level quieter at every portal.
proof fn advancing_is_no_louder(
  before: [Portal],
  after: [Portal],
  loud: [Level],
  quiet: [Level],
  sound: Sound,
) {
  require are_no_wider(before, after) and are_no_louder(loud, quiet) and loud.size == before.size

  claim are_no_louder(advance(before, loud, sound), advance(after, quiet, sound))

  // No more reaches each portal than before, and no more gets through it.
  prove every i in 0..after.size {
    level_past(after[i], after, quiet, sound) <= level_past(before[i], before, loud, sound)
  } by {
    spills_are_no_louder(before, after, loud, quiet, sound.pitch, after[i].at, after[i].from)
  }
}

proof fn settling_is_no_louder(
  before: [Portal],
  after: [Portal],
  loud: List<Level>,
  quiet: List<Level>,
  sound: Sound,
  rounds: Size,
) {
  require are_no_wider(before, after) and are_no_louder(loud, quiet) and loud.size == before.size

  claim are_no_louder(settle(before, loud, sound, rounds), settle(after, quiet, sound, rounds))

  if rounds > 0 {
    // The first round keeps the order, and by induction so do the rest.
    advancing_is_no_louder(before, after, loud, quiet, sound)
    settling_is_no_louder(
      before,
      after,
      advance(before, loud, sound),
      advance(after, quiet, sound),
      sound,
      rounds - 1,
    )
  }
}

proof fn closing_quietens_the_field(before: Plan, after: Plan, sound: Sound, listener: Cell) {
  require after.rooms == before.rooms and only_closes(before.doors, after.doors)

  claim Field(after, sound).arrival(listener).level <= Field(before, sound).arrival(listener).level

  (loud, quiet) = (Field(before, sound), Field(after, sound))
  size = loud.portals.size
  closing_narrows_portals(before.rooms, before.doors, after.doors)
  settling_is_no_louder(
    loud.portals,
    quiet.portals,
    silence(size),
    silence(size),
    sound,
    most_doorways,
  )
  spills_are_no_louder(
    loud.portals, quiet.portals, loud.levels, quiet.levels, sound.pitch, listener, none,
  )
}

proof fn portals_are_doors(rooms: [Room], doors: [Door]) {
  claim every portal in portals_of(rooms, doors) {
    (any door in doors { door.at == portal.at })
      and any room in rooms { room.floor == portal.into and room.floor.touches(portal.at) }
  }
}
