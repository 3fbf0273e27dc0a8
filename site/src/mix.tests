import ./hearing { Soundscape }
import ./helpers { at, three_rooms }
import ./sound { Sound }

fn cue_facing(facing: Heading) -> Cue {
  level = Plan { ..three_rooms(), sounds: [Sound(:splashing, at(5, 1))] }
  cues(level, Soundscape(level).listen(at(8, 3)), at(8, 3), facing)[0]
}

test "a sound is played from its doorway, which is due west" {
  expect Heading.all.map(facing => cue_facing(facing).pan) == [-1.0, 0.0, 1.0, 0.0]
  expect Heading.all.filter(facing => cue_facing(facing).is_behind) == [:east]
}

test "a lower level always plays more softly" {
  for level in 300..900 { expect gain(level) < gain(level + 1) < 2.0 }
}
