// What ducking comes to for a listener.
part of hearing

// Wherever a ducking sound is heard, even if it's drowned, each sound that doesn't duck is exactly
// 10 dB softer than with every switch off, and comes from the same direction. It's gone if that
// leaves less than 30 dB. The ducking sounds are as they'd otherwise be.
pub proof fn ducking_takes_exactly_10_db(
  ducked: Soundscape,
  otherwise: Soundscape,
  listener: Cell,
) {
  spec sounds = ducked.plan.sounds

  require otherwise.plan.rooms == ducked.plan.rooms and otherwise.plan.doors == ducked.plan.doors
  require otherwise.plan.sounds.size == sounds.size
  require every i in 0..sounds.size {
    otherwise.plan.sounds[i] == Sound { ..sounds[i], ducks_others: false }
  }

  require any one in ducked.listen(listener) { sounds[one.sound].ducks_others }

  claim every now in ducked.listen(listener) {
    now.is_ducked == not sounds[now.sound].ducks_others and any was in otherwise.listen(listener) {
      was.sound == now.sound
        and now.level == was.level - (if now.is_ducked { 100 } else { 0 })
        and now.bearing == was.bearing
        and now.doorway == was.doorway
    }
  }

  claim every was in otherwise.listen(listener) {
    (any now in ducked.listen(listener) { now.sound == was.sound })
      == (sounds[was.sound].ducks_others or was.level >= 400)
  }

  a_ducking_sound_ducks_wherever_it_is_heard(ducked, listener)
  prove every i in 0..sounds.size {
    arrival_of(otherwise.plan, i, listener) == arrival_of(ducked.plan, i, listener)
  } by {
    acoustics.carrying_ignores_role_and_ducking(
      ducked.plan,
      otherwise.plan,
      sounds[i],
      otherwise.plan.sounds[i],
      listener,
    )
  }
}

proof fn a_ducking_sound_ducks_wherever_it_is_heard(soundscape: Soundscape, listener: Cell) {
  spec plan = soundscape.plan

  claim every one in soundscape.listen(listener) {
    if plan.sounds[one.sound].ducks_others { ducks_at(plan, plan.sounds[one.sound], listener) }
  }

  prove every sound in plan.sounds {
    if sound.ducks_others and sound.is_on {
      Field(plan, sound).arrival(listener).level
        <= Field(plan.with_doors_open(), sound).arrival(listener).level
    }
  } by {
    if sound.ducks_others and sound.is_on {
      acoustics.closing_a_door_is_never_louder(plan.with_doors_open(), plan, sound, listener)
    }
  }
}

// Nothing is turned down for the sake of a sound that could never be heard there. Where a sound is
// ducked, a ducking sound would be heard once the doors were open.
pub proof fn nothing_is_ducked_out_of_earshot(
  soundscape: Soundscape,
  opened: Soundscape,
  listener: Cell,
) {
  require opened.plan == soundscape.plan.with_doors_open()
  require any one in soundscape.listen(listener) { one.is_ducked }

  claim any one in opened.listen(listener) { opened.plan.sounds[one.sound].ducks_others }
}

// With no ducking sound that's on, a listener hears all that arrives with 30 dB, as it arrives.
pub proof fn without_a_ducking_sound_nothing_is_turned_down(
  soundscape: Soundscape,
  listener: Cell,
) {
  spec plan = soundscape.plan

  require every sound in plan.sounds { not (sound.ducks_others and sound.is_on) }

  claim every one in soundscape.listen(listener) {
    not one.is_ducked
      and Arrival { level: one.level, doorway: one.doorway }
        == arrival_of(plan, one.sound, listener)
  }

  claim every sound in 0..plan.sounds.size {
    (any one in soundscape.listen(listener) { one.sound == sound })
      == (is_ground(plan, listener) and arrival_of(plan, sound, listener).level >= 300)
  }
}
