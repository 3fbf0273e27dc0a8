import ./sound { Pitch }

fn crossings(values: [F32]) -> Int {
  var count = 0
  for index in 1..values.size {
    if (values[index - 1] < 0.0) != (values[index] < 0.0) { count += 1 }
  }

  count
}

test "every loop is about equally strong, and follows its pitch" {
  character = each(Character.all)
  (sound, cents) = each((0, 0), (23, -100))
  deep = samples(Timbre { sound, character, pitch: Pitch { low: 0, high: 0 } }, cents)
  shrill = samples(Timbre { sound, character, pitch: Pitch { low: 7, high: 7 } }, cents)
  for made in [deep, shrill] {
    expect 0.09 < strength(made.map(value => F64(value))) < 0.101
    expect made.all(value => value.abs() <= 1.0)
  }

  expect crossings(shrill) > 10 * crossings(deep)
}

// From -1 for loops that cancel each other to 1 for ones that are the same.
fn likeness(one: [F32], other: [F32]) -> F64 {
  var shared = 0.0, first = 0.0, second = 0.0
  for index, value in one {
    (a, b) = (F64(value), F64(other[index]))
    shared += a * b
    first += a * a
    second += b * b
  }

  shared / (first * second).sqrt()
}

// The most that the loudness can rise by when one of the two is turned down, at any two volumes.
fn worst_rise(one: [F32], other: [F32]) -> F64 {
  against = min(likeness(one, other), 0.0)
  -10.0 * (1.0 - against * against).log10()
}

// The worst of all the pairs, which were once gone through, is 0.33 dB.
test "shutting away one of any two sounds raises the mix by under 0.35 dB" (seed: u16) {
  var rng = random.new(seed)
  (first, low) = (rng.below(24), rng.below(8))
  loops = [first, (first + 1 + rng.below(23)) % 24].map(sound => {
    pitch = Pitch { low, high: min(7, low + rng.below(3)) }
    samples(Timbre { sound, character: Character.all[rng.below(8)], pitch }, -100 * rng.below(2))
  })

  expect worst_rise(loops[0], loops[1]) < 0.35
}

test "identical sounds sound alike, and shutting one away raises the mix by under 0.02 dB" {
  character = each(Character.all)
  pitch = Pitch { low: character.low, high: character.high }
  loops = List.filled_by(24, sound => samples(Timbre { sound, character, pitch }, 0))
  for later, one in loops {
    expect (crossings(one) - crossings(loops[0])).abs() * 10 < crossings(loops[0])
    for other in loops[..later] { expect worst_rise(one, other) < 0.02 }
  }
}

test "with one or both of two identical sounds behind, the mix rises by under 0.1 dB" {
  (character, cents) = (each(Character.all), each(0, -100))
  pitch = Pitch { low: character.low, high: character.high }
  behind = List.filled_by(24, sound => samples(Timbre { sound, character, pitch }, -100))
  for sound in 0..24 {
    one = samples(Timbre { sound, character, pitch }, cents)
    for index, other in behind { expect index == sound or worst_rise(one, other) < 0.1 }
  }
}

test "a sound behind is 100 cents flat" {
  timbre = Timbre {
    sound: 0,
    character: each(Character.humming, Character.splashing),
    pitch: Pitch { low: 3, high: 3 },
  }

  ratio = F64(crossings(samples(timbre, -100))) / F64(crossings(samples(timbre, 0)))
  expect 0.935 < ratio < 0.965
  for band in 0..8 {
    expect (1200.0 * (hertz(band, -100) / hertz(band, 0)).log2()).round() == -100.0
  }
}
