import ./helpers { at }

fn clock(low: Band, high: Band) -> Sound {
  Sound { ..Sound(:ticking, at(1, 1)), pitch: Pitch { low, high } }
}

test "sounds are alike once they share half of the narrower range" {
  expect are_alike(clock(0, 3), clock(2, 7))
  expect not are_alike(clock(0, 2), clock(2, 7))
  expect are_alike(clock(4, 4), clock(0, 7))
}

test "every character makes a sound" (character: Character) {
  expect Sound(character, at(1, 1)).pitch.band_count() >= 2
}
