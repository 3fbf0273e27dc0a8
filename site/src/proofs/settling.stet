// Why `settle` has enough rounds. A doorway takes 2 dB, so after each round, the levels that can
// still change are 2 dB lower than they were.
part of acoustics

spec fn is_settled(portals: [Portal], levels: [Level], sound: Sound) -> Bool {
  levels.size == portals.size
    and every i in 0..portals.size { levels[i] == level_past(portals[i], portals, levels, sound) }
}

spec fn agree_above(one: [Level], other: [Level], floor: Int) -> Bool {
  one.size == other.size and every i in 0..one.size { max(one[i], floor) == max(other[i], floor) }
}

proof fn spills_agree(
  portals: [Portal],
  one: [Level],
  other: [Level],
  pitch: Pitch,
  to: Cell,
  within: Area?,
  floor: Int,
) {
  require one.size == portals.size and agree_above(one, other, floor)

  claim max(loudest_spill(portals, one, pitch, to, within).level, floor)
    == max(loudest_spill(portals, other, pitch, to, within).level, floor)
}

proof fn advancing_agrees_further(
  portals: [Portal],
  one: [Level],
  other: [Level],
  sound: Sound,
  floor: Int,
) {
  require one.size == portals.size and agree_above(one, other, floor + doorway_loss)

  claim agree_above(advance(portals, one, sound), advance(portals, other, sound), floor)

  prove every i in 0..portals.size {
    max(level_past(portals[i], portals, one, sound), floor)
      == max(level_past(portals[i], portals, other, sound), floor)
  } by {
    spills_agree(
      portals,
      one,
      other,
      sound.pitch,
      portals[i].at,
      portals[i].from,
      floor + doorway_loss,
    )
  }
}

proof fn settling_ends(portals: [Portal], levels: List<Level>, sound: Sound, rounds: Size) {
  require levels.size == portals.size and rounds <= most_doorways
  require agree_above(levels, advance(portals, levels, sound), rounds * doorway_loss)

  claim is_settled(portals, settle(portals, levels, sound, rounds), sound)

  if rounds > 0 {
    next = advance(portals, levels, sound)
    advancing_agrees_further(portals, levels, next, sound, (rounds - 1) * doorway_loss)
    settling_ends(portals, next, sound, rounds - 1)
  }
}

proof fn settling_ignores_roles(
  portals: [Portal],
  levels: List<Level>,
  sound: Sound,
  recast: Sound,
  rounds: Size,
) {
  require levels.size == portals.size and recast == Sound { ..sound, role: recast.role }

  claim settle(portals, levels, recast, rounds) == settle(portals, levels, sound, rounds)

  prove advance(portals, levels, recast) == advance(portals, levels, sound)

  if rounds > 0 {
    settling_ignores_roles(portals, advance(portals, levels, sound), sound, recast, rounds - 1)
  }
}
