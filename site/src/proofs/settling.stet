// Why `settle` has enough rounds. A doorway takes 2 dB, so after each round, the levels that can
// still change are 2 dB lower than they were.
part of acoustics

spec fn is_settled(portals: [Portal], levels: [Level], sound: Sound) -> Bool {
  levels.size == portals.size
    and every i in 0..portals.size { levels[i] == level_past(portals[i], portals, levels, sound) }
}

spec fn agree_above(one: [Level], other: [Level], floor: Int) -> Bool {
  one.size == other.size and every i in 0..one.size { max(one[i], floor) == max(other[i], floor) }
}

proof fn advancing_agrees_further(
  portals: [Portal],
  one: [Level],
  other: [Level],
  sound: Sound,
  floor: Int,
) {
  require one.size == portals.size and agree_above(one, other, floor + doorway_loss)

  claim agree_above(advance(portals, one, sound), advance(portals, other, sound), floor)
}

proof fn settling_ends(portals: [Portal], levels: List<Level>, sound: Sound, rounds: Size) {
  require levels.size == portals.size and rounds <= most_doorways
  require agree_above(levels, advance(portals, levels, sound), rounds * doorway_loss)

  claim is_settled(portals, settle(portals, levels, sound, rounds), sound)

  if rounds > 0 {
    next = advance(portals, levels, sound)

    // Any difference between two rounds comes through one more doorway in the next.
    advancing_agrees_further(portals, levels, next, sound, (rounds - 1) * doorway_loss)
    settling_ends(portals, next, sound, rounds - 1)
  }
}

proof fn settling_ignores_role_and_ducking(
  portals: [Portal],
  levels: List<Level>,
  sound: Sound,
  recast: Sound,
  rounds: Size,
) {
  require levels.size == portals.size
    and recast == Sound { ..sound, role: recast.role, ducks_others: recast.ducks_others }

  claim settle(portals, levels, recast, rounds) == settle(portals, levels, sound, rounds)

  if rounds > 0 {
    settling_ignores_role_and_ducking(
      portals,
      advance(portals, levels, sound),
      sound,
      recast,
      rounds - 1,
    )
  }
}
