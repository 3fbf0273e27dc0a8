import math
import ./changes
import ./generated { any_level }
import ./helpers { at, three_rooms, with_duckers }
import ./narration
import ./sample
import ./sound { Sound }
import ./stages
import ./survey { Survey }
import ./synth

fn cue_facing(facing: Heading) -> Cue {
  level = Plan { ..three_rooms(), sounds: [Sound(:splashing, at(5, 1))] }
  Mixer(level).cues(Soundscape(level).listen(at(8, 3)), at(8, 3), facing)[0]
}

test "a sound is played from its doorway, which is due west" {
  expect Heading.all.map(facing => cue_facing(facing).pan) == [-1.0, 0.0, 1.0, 0.0]
  expect Heading.all.filter(facing => cue_facing(facing).is_behind) == [:east]
}

test "a lower level always plays more softly" {
  for level in 300..900 { expect gain(level) < gain(level + 1) < 2.0 }
}

test "closing a door turns no sound up in the headphones, and starts none" (seed: u16, pick: u8) {
  level = any_level(seed)
  open = level.doors.filter(door => door.is_open())
  if open.is_empty() { return }
  closed = changes.apply(level, changes.for_door_key(level, open[pick % open.size].at)).plan
  expect closed.doors.count(door => door.is_open()) == open.size - 1
  (before, after) = (Soundscape(level), Soundscape(closed))
  (mixer_before, mixer_after) = (Mixer(level), Mixer(closed))
  for place in level.standing_places() {
    earlier = mixer_before.cues(before.listen(place), place, :north)
    for now in mixer_after.cues(after.listen(place), place, :north) {
      expect earlier.any(was => was.timbre == now.timbre and was.gain >= now.gain)
    }
  }
}

test "nothing is turned up when a stop shuts a door, or one is locked at the start" (
  seed: u16,
  pick: u8,
) {
  var level = any_level(seed)
  if level.doors.is_empty() or level.stops.is_empty() { return }
  (door, stop) = (pick % level.doors.size, pick % level.stops.size)
  level.stops[stop].changes = [:door(door, if seed % 2 == 0 { :closed } else { :locked })]
  locked = changes.apply(level, :set_door(door, :locked)).plan
  (mixer, before) = (Mixer(level), Soundscape(stages.after(level, stop)))
  expect Mixer(locked).master == mixer.master
  for after in [stages.after(level, stop + 1), stages.after(locked, stop)].map(
    one => Soundscape(one)
  ) {
    for place in level.standing_places() {
      earlier = mixer.cues(before.listen(place), place, :north)
      for now in mixer.cues(after.listen(place), place, :north) {
        expect earlier.any(was => was.timbre == now.timbre and was.gain >= now.gain)
      }
    }
  }
}

test "a sound is played from the side that the words give" (seed: u16, facing: Heading) {
  level = any_level(seed)
  (soundscape, mixer) = (Soundscape(level), Mixer(level))
  for place in level.stops.map(stop => stop.at) {
    heard = soundscape.listen(place)
    for index, cue in mixer.cues(heard, place, facing) {
      words = narration.direction(level, heard[index], facing).cut_text(" through").0
      side = if cue.pan > 0.3826 { "right" } else if cue.pan < -0.3826 { "left" } else { "" }
      if heard[index].bearing is none {
        expect words == "right here" and cue.pan == 0.0
      } else {
        expect (words.ends_with("right"), words.ends_with("left"))
          == (side == "right", side == "left")
        if not words.starts_with("to the") { expect cue.is_behind == words.starts_with("behind") }
      }
    }
  }
}

// A limiter or the headphones would turn down a mix that went past full scale, so the hum would get
// louder when the door shut the others away.
test "a clock and a fire behind an open door leave the hum its room in the mix" {
  hum = Sound { ..Sound(:humming, at(4, 3)), loudness: 58 }
  clock = Sound { ..Sound(:ticking, at(7, 3)), loudness: 72 }
  fire = Sound { ..Sound(:crackling, at(7, 2)), loudness: 72 }
  level = Plan { ..three_rooms(), sounds: [hum, clock, fire] }
  var mixed = List.filled(2 * synth.sample_rate, 0.0)
  for cue in Mixer(level).cues(Soundscape(level).listen(at(5, 3)), at(5, 3), :north) {
    for index, value in synth.samples(cue.timbre, 0) { mixed[index] += cue.gain * F64(value) }
  }

  expect mixed.count(value => value.abs() > 1.0) == 0
}

// No loop's samples go past 1, so the gains add up to the most that the mix can reach.
test "on any square of any level, the mix stays within full scale" (seed: u16) {
  level = any_level(seed)
  (soundscape, mixer) = (Soundscape(level), Mixer(level))
  for place in level.standing_places() {
    expect mixer.cues(soundscape.listen(place), place, :north).sum(cue => cue.gain) <= 1.0
  }
}

test "at every step the mix stays within full scale, whatever the stops have turned on" (
  seed: u16,
) {
  found = Survey(any_level(seed))
  mixer = Mixer(found.plan)
  for index, step in found.route.steps {
    expect mixer.cues(found.heard[index], step.at, step.facing).sum(cue => cue.gain) <= 1.0
  }
}

test "a level is turned down only as far as its loudest square needs" {
  expect Mixer(sample.clockmakers_house()).master == 1.0

  // On its own square, a sound of 90 dB has a gain of 6 dB, which is 1.995.
  engine = Sound { ..Sound(:rumbling, at(3, 3)), loudness: 90 }
  expect Mixer(Plan { ..three_rooms(), sounds: [engine] }).master.to_fixed(3) == "0.491"
}

test "a sound that's off still has its room in the mix" {
  engine = Sound { ..Sound(:rumbling, at(3, 3)), loudness: 90, is_on: false }
  expect Mixer(Plan { ..three_rooms(), sounds: [engine] }).master.to_fixed(3) == "0.491"
}

test "ducking leaves the master volume alone, since a stop can turn the ducking sound off" (
  seed: u16,
) {
  level = any_level(seed)
  expect Mixer(level).master == Mixer(with_duckers(level, [])).master
}

test "above 60 dB, a ducked sound plays as any sound of its ducked level does" {
  engine = Sound { ..Sound(:rumbling, at(3, 3)), loudness: 74 }
  level = with_duckers(Plan { ..three_rooms(), sounds: [engine, Sound(:chiming, at(4, 3))] }, [1])
  mixer = Mixer(level)
  expect mixer.cues(Soundscape(level).listen(at(3, 3)), at(3, 3), :north)[0].gain
    == mixer.master * gain(640)
}

// Each ear's average power in decibels, as Web Audio shares a sound between them.
fn loudness(cues: [Cue]) -> List<F64> {
  loops = cues.map(cue => synth.samples(cue.timbre, if cue.is_behind { -100 } else { 0 }))
  [-1.0, 1.0].map(ear => {
    var mixed = List.filled(synth.loop_seconds * synth.sample_rate, 0.0)
    for number, cue in cues {
      share = cue.gain * ((1.0 + ear * cue.pan) * math.tau / 8.0).sin()
      for index, value in loops[number] { mixed[index] += share * F64(value) }
    }

    10.0 * (mixed.sum(value => value * value) / F64(mixed.size)).log10()
  })
}

test "on levels of every shape, closing a door raises neither ear unless a sound changes side" {
  // It synthesizes the sounds of up to 500 levels in one run.
  set_time_limit(120s)

  var tried = 0
  for seed in 0..500 {
    level = any_level(u16(seed))
    door = level.doors.find_where(one => one.is_open()) else continue
    (before, mixer) = (Soundscape(level), Mixer(level))
    after = Soundscape(changes.apply(level, :set_door(door, :closed)).plan)
    for place in level.stops.map(stop => stop.at) {
      was = mixer.cues(before.listen(place), place, :north)
      now = mixer.cues(after.listen(place), place, :north)
      keeps_sides = now.all(cue => was.any(earlier => Cue { ..earlier, gain: cue.gain } == cue))
      if now == was or now.is_empty() or not keeps_sides { continue }
      tried += 1
      (open, closed) = (loudness(was), loudness(now))
      expect closed[0] <= open[0] + 0.01 and closed[1] <= open[1] + 0.01
    }
  }

  expect tried >= 30
}
