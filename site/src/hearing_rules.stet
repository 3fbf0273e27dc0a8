// The rules for what's heard, which `Soundscape.listen` is proved to follow, and what they come to.
part of hearing

pub spec fn is_true_hearing(plan: Plan, listener: Cell, heard: [Heard]) -> Bool {
  (every sound in plan.sounds { Field(plan, sound) returns _ })
    and has_every_reach(plan)
    and has_what_is_audible(plan, listener, heard)
    and shows_what_is_drowned(plan, heard)
    and is_loudest_first(heard)
}

// Nothing arrives of a sound that's off.
spec fn arrival_of(plan: Plan, sound: Int, listener: Cell) -> Arrival {
  if not plan.sounds[sound].is_on { return Arrival { level: 0, doorway: none } }
  Field(plan, plan.sounds[sound]).arrival(listener)
}

// The sound ducks the others, is on, and would be heard here if every door were open.
pub spec fn ducks_at(plan: Plan, sound: Sound, listener: Cell) -> Bool {
  sound.ducks_others
    and sound.is_on
    and Field(plan.with_doors_open(), sound).arrival(listener).level >= 300
}

// Each ducking sound's reach can be worked out, so that `ducks_at` has an answer.
spec fn has_every_reach(plan: Plan) -> Bool {
  every sound in plan.sounds {
    if sound.ducks_others and sound.is_on { Field(plan.with_doors_open(), sound) returns _ }
  }
}

spec fn is_ducking_at(plan: Plan, listener: Cell) -> Bool {
  any sound in plan.sounds { ducks_at(plan, sound, listener) }
}

spec fn is_ducked_at(plan: Plan, sound: Int, listener: Cell) -> Bool {
  not plan.sounds[sound].ducks_others and is_ducking_at(plan, listener)
}

// What arrives of a sound, less 10 dB if it's ducked.
spec fn level_of(plan: Plan, sound: Int, listener: Cell) -> Int {
  arrival_of(plan, sound, listener).level
    - (if is_ducked_at(plan, sound, listener) { 100 } else { 0 })
}

// Each sound that's left with 30 dB is there once, at its level and from its direction.
spec fn has_what_is_audible(plan: Plan, listener: Cell, heard: [Heard]) -> Bool {
  (every one in heard { is_as_it_arrives(plan, listener, one) })
    and heard.all_distinct(one => one.sound)
    and every sound in 0..plan.sounds.size {
      (any one in heard { one.sound == sound })
        == (is_ground(plan, listener) and level_of(plan, sound, listener) >= 300)
    }
}

spec fn is_as_it_arrives(plan: Plan, listener: Cell, one: Heard) -> Bool {
  0 <= one.sound < plan.sounds.size
    and one.level == level_of(plan, one.sound, listener)
    and one.is_ducked == is_ducked_at(plan, one.sound, listener)
    and one.doorway == arrival_of(plan, one.sound, listener).doorway
    and one.bearing == bearing_between(listener, one.doorway else plan.sounds[one.sound].at)
}

spec fn is_loudest_first(heard: [Heard]) -> Bool {
  every j in 0..heard.size, i in 0..j { heard[i].level >= heard[j].level }
}

// A sound is drowned just when another could drown it, and the loudest of those is named.
spec fn shows_what_is_drowned(plan: Plan, heard: [Heard]) -> Bool {
  every one in heard {
    match one.drowned_by {
      none => every other in heard { not drowns(plan, other, one) }
      some(sound) => any louder in heard {
        louder.sound == sound
          and drowns(plan, louder, one)
          and every other in heard { other.level <= louder.level or not drowns(plan, other, one) }
      }
    }
  }
}

spec fn drowns(plan: Plan, loud: Heard, quiet: Heard) -> Bool {
  (a, b) = (plan.sounds[loud.sound].pitch, plan.sounds[quiet.sound].pitch)
  lead = loud.level - quiet.level
  lead >= 200 or (lead >= 100 and a.low <= b.high and b.low <= a.high)
}

pub spec fn is_audible(plan: Plan, sound: Int, listener: Cell) -> Bool {
  0 <= sound < plan.sounds.size
    and is_ground(plan, listener)
    and level_of(plan, sound, listener) >= 300
}

// The sound is at 30 dB or more, and no other sound in the level is loud enough there to drown it.
pub spec fn stands_out(plan: Plan, sound: Int, listener: Cell) -> Bool {
  level = level_of(plan, sound, listener)
  level >= 300 and every other in 0..plan.sounds.size {
    overlaps = plan.sounds[sound].pitch.shared_bands(plan.sounds[other].pitch) > 0
    level_of(plan, other, listener) < level + (if overlaps { 100 } else { 200 })
  }
}

pub proof fn what_is_made_out_stands_out(plan: Plan, listener: Cell, heard: [Heard]) {
  require is_true_hearing(plan, listener, heard)

  claim every one in heard { one.is_made_out() == stands_out(plan, one.sound, listener) }
}

// What the listener hears of a sound has come by the loudest way, from that way's last doorway.
// It's left out only if it's off, or that way brings less than 30 dB after any ducking.
pub proof fn listening_follows_the_doorways(
  soundscape: Soundscape,
  listener: Cell,
  heard: List<Heard>,
  sound: Size,
) {
  spec plan = soundscape.plan

  require is_valid(plan) and is_ground(plan, listener) and sound < plan.sounds.size
  require heard == soundscape.listen(listener)

  spec ducking = if is_ducked_at(plan, sound, listener) { 100 } else { 0 }
  claim any arrival: Arrival {
    is_true_arrival(plan, plan.sounds[sound], listener, arrival)
      and match heard.first_where(one => one.sound == sound) {
        none => not plan.sounds[sound].is_on or arrival.level - ducking < 300
        some(one) => plan.sounds[sound].is_on
          and one.level == arrival.level - ducking
          and one.doorway == arrival.doorway
          and one.bearing == bearing_between(listener, arrival.doorway else plan.sounds[sound].at)
      }
  }

  acoustics.sound_takes_the_loudest_way(plan, plan.sounds[sound], listener)
}

// All that's heard afterward was heard before, and at least as loudly.
pub spec fn is_no_louder(before: [Heard], after: [Heard]) -> Bool {
  every now in after {
    any was in before { was.sound == now.sound and now.level <= was.level }
  }
}

pub proof fn closing_doors_makes_nothing_louder(
  before: Soundscape,
  after: Soundscape,
  listener: Cell,
) {
  require after.plan.rooms == before.plan.rooms and after.plan.sounds == before.plan.sounds
  require only_closes(before.plan.doors, after.plan.doors)

  claim is_no_louder(before.listen(listener), after.listen(listener))

  // The two levels are one and the same with their doors open, so they're ducked alike.
  prove after.plan.with_doors_open().doors == before.plan.with_doors_open().doors
  prove is_ducking_at(after.plan, listener) == is_ducking_at(before.plan, listener)
  prove every sound in 0..before.plan.sounds.size {
    arrival_of(after.plan, sound, listener).level <= arrival_of(before.plan, sound, listener).level
  } by {
    acoustics.closing_a_door_is_never_louder(
      before.plan,
      after.plan,
      before.plan.sounds[sound],
      listener,
    )
  }
}

// Changing any of the roles changes neither what's heard nor what's made out.
pub proof fn roles_change_nothing_that_is_heard(
  before: Soundscape,
  after: Soundscape,
  listener: Cell,
) {
  spec sounds = before.plan.sounds

  require after.plan.rooms == before.plan.rooms and after.plan.doors == before.plan.doors
  require after.plan.sounds.size == sounds.size
  require every i in 0..sounds.size {
    after.plan.sounds[i] == Sound { ..sounds[i], role: after.plan.sounds[i].role }
  }

  claim every was in before.listen(listener) {
    any now in after.listen(listener) {
      Heard { ..now, drowned_by: was.drowned_by } == was and now.is_made_out() == was.is_made_out()
    }
  }

  prove every i in 0..sounds.size {
    arrival_of(after.plan, i, listener) == arrival_of(before.plan, i, listener)
  } by {
    acoustics.carrying_ignores_role_and_ducking(
      before.plan,
      after.plan,
      sounds[i],
      after.plan.sounds[i],
      listener,
    )
  }

  prove every i in 0..sounds.size {
    ducks_at(after.plan, after.plan.sounds[i], listener)
      == ducks_at(before.plan, sounds[i], listener)
  } by {
    if sounds[i].ducks_others and sounds[i].is_on {
      acoustics.carrying_ignores_role_and_ducking(
        before.plan.with_doors_open(),
        after.plan.with_doors_open(),
        sounds[i],
        after.plan.sounds[i],
        listener,
      )
    }
  }

  prove is_ducking_at(after.plan, listener) == is_ducking_at(before.plan, listener)
  prove every i in 0..sounds.size {
    stands_out(after.plan, i, listener) == stands_out(before.plan, i, listener)
  }

  what_is_made_out_stands_out(before.plan, listener, before.listen(listener))
  what_is_made_out_stands_out(after.plan, listener, after.listen(listener))
}

// What's heard depends on nothing but the rooms, the doors and the sounds.
pub proof fn stops_are_not_heard(one: Plan, other: Soundscape, listener: Cell, heard: [Heard]) {
  require other.plan.rooms == one.rooms and other.plan.doors == one.doors
  require other.plan.sounds == one.sounds

  claim if is_true_hearing(one, listener, heard) { is_true_hearing(other.plan, listener, heard) }
}

pub proof fn a_sound_that_is_off_is_heard_nowhere(soundscape: Soundscape, listener: Cell) {
  claim every one in soundscape.listen(listener) { soundscape.plan.sounds[one.sound].is_on }
}
