// Makes a short loop for each character of sound, so that the page needs no recordings.
import math { tau }
import random
import ./sound { Character, Pitch }

pub const sample_rate = 24_000
const loop_seconds = 2

pub fn samples(character: Character, pitch: Pitch) -> List<F32> {
  (low, high) = (hertz(pitch.low), hertz(pitch.high))
  noise = noise_between(low * 0.7, high * 1.4)
  leveled(List.filled_by(noise.size, index => {
    sample(character, F64(index) / F64(sample_rate), low, high, noise[index])
  }))
}

fn hertz(band: Int) -> F64 { 62.5 * F64(1 << band) }

// Every rhythm here fits the loop a whole number of times, so it keeps time as it repeats.
fn sample(character: Character, time: F64, low: F64, high: F64, noise: F64) -> F64 {
  match character {
    :splashing => noise * (1.0 + 0.35 * wave(7.0, time) + 0.3 * wave(11.5, time))
    :whooshing => noise * (1.0 + 0.75 * wave(0.5, time))
    :crackling => noise * (0.08 + pops(time))
    :rumbling => (wave(low, time) + 2.0 * noise) * (1.0 + 0.7 * wave(9.0, time))
    :humming => wave(low, time) + 0.5 * wave(high + 1.0, time) + 0.15 * wave(3.0 * low, time)
    :ticking => tick_tock(time, low, high)
    :chiming => peal(time, low, high)
    :chirping => birdsong(time, low, high)
  }
}

// Three beats that seldom line up sound irregular.
fn pops(time: F64) -> F64 {
  strike(time, 0.4, 90.0)
    + strike(time + 0.07, 2.0 / 7.0, 200.0)
    + strike(time + 0.03, 2.0 / 13.0, 400.0)
}

fn tick_tock(time: F64, low: F64, high: F64) -> F64 {
  wave(high, time) * strike(time, 1.0, 70.0) + wave(low, time) * strike(time + 0.5, 1.0, 70.0)
}

fn peal(time: F64, low: F64, high: F64) -> F64 {
  bells = [(low, 0.0), ((low + high) / 2.0, 0.4), (high, 0.8)]
  bells.sum(((note, delay)) => wave(note, time) * strike(time - delay, 2.0, 3.0))
}

fn birdsong(time: F64, low: F64, high: F64) -> F64 {
  if time < 0.6 or 1.2 <= time < 1.6 { chirp(since_beat(time, 0.2), low, high) } else { 0.0 }
}

fn wave(frequency: F64, time: F64) -> F64 { (tau * frequency * time).sin() }
fn since_beat(time: F64, period: F64) -> F64 { time - (time / period).floor() * period }

// Jumps to 1 at each beat, and then dies away.
fn strike(time: F64, period: F64, decay: F64) -> F64 { (-decay * since_beat(time, period)).exp() }

// Glides from the low note to the high one in a tenth of a second.
fn chirp(time: F64, low: F64, high: F64) -> F64 {
  if time > 0.1 {
    0.0
  } else {
    wave(5.0, time) * wave(low + (high - low) * time * 5.0, time)
  }
}

// White noise through a band-pass filter, scaled to about the strength of a sine wave.
fn noise_between(low: F64, high: F64) -> List<F64> {
  (slow, fast) = (smoothing(low), smoothing(high))
  var rng = random.new(1), once = 0.0, twice = 0.0, bass = 0.0
  var noise = List<F64>()
  for _ in 0..loop_seconds * sample_rate {
    once += fast * (rng.float() - 0.5 - once)
    twice += fast * (once - twice)
    bass += slow * (twice - bass)
    noise.push(twice - bass)
  }

  scale = 0.7 / strength(noise)
  noise.map(value => value * scale)
}

fn smoothing(cutoff: F64) -> F64 { 1.0 - (-tau * cutoff / F64(sample_rate)).exp() }

fn strength(values: [F64]) -> F64 {
  (values.sum(value => value * value) / F64(values.size)).sqrt()
}

// Gives every loop the same average power, so that only its level in the plan sets its volume.
fn leveled(values: [F64]) -> List<F32> {
  scale = 0.1 / strength(values)
  values.map(value => F32((value * scale).clamp(-1.0, 1.0)))
}
