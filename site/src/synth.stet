// Makes a short loop for each character of sound, so that the page needs no recordings.
//
// The loops are all as long as each other, and are played in step. A sustained tone follows the
// loop's own `time`, so two of one pitch add up and never cancel. Each sound has its own noise, and
// its rhythm follows its own `beat`, so that two alike aren't heard as one.
import math { tau }
import random
import ./mix { Timbre }
import ./sound { Character }

pub const sample_rate = 24_000
pub const loop_seconds = 2

pub fn samples(timbre: Timbre, cents: Int) -> List<F32> {
  (low, high) = (hertz(timbre.pitch.low, cents), hertz(timbre.pitch.high, cents))
  noise = noise_between(low * 0.7, high * 1.4, timbre.sound + 1)

  lead = lead_of(timbre.sound)
  leveled(List.filled_by(noise.size, index => {
    time = F64(index) / F64(sample_rate)
    sample(timbre.character, time, time + lead, low, high, noise[index])
  }))
}

// How far a sound's beat is ahead of the loop's time, in seconds. It's a whole number of tenths, so
// that two ticks or chirps either coincide or miss each other. A loop has 20 tenths, and 7 shares
// no factor with 20, so the first 20 sounds each get their own. Sounds that were placed one after
// the other are then 0.7 s apart, where a step of 1 would leave them nearly together.
fn lead_of(sound: Int) -> F64 { F64(7 * sound % 20) / 10.0 }

fn hertz(band: Int, cents: Int) -> F64 {
  fitted(62.5 * F64(2).pow(F64(cents) / 1200.0)) * F64(1 << band)
}

// The nearest frequency that fits the loop a whole number of times.
fn fitted(frequency: F64) -> F64 { (frequency * F64(loop_seconds)).round() / F64(loop_seconds) }

// Every rhythm here fits the loop a whole number of times, so it keeps time as it repeats.
fn sample(character: Character, time: F64, beat: F64, low: F64, high: F64, noise: F64) -> F64 {
  match character {
    :splashing => noise * (1.0 + 0.35 * wave(7.0, beat) + 0.3 * wave(11.5, beat))
    :whooshing => noise * (1.0 + 0.75 * wave(0.5, beat))
    :crackling => noise * (0.08 + pops(beat))
    :rumbling => (wave(low, time) + 2.0 * noise) * (1.0 + 0.7 * wave(9.0, beat))
    :humming => wave(low, time) + 0.5 * wave(high + 1.0, time) + 0.15 * wave(3.0 * low, time)
    :ticking => tick(beat, high) + tick(beat + 0.5, low)
    :chiming => peal(time, beat, low, high)
    :chirping => birdsong(time, since_beat(beat, 2.0), low, high)
  }
}

// Three rhythms that seldom line up sound irregular.
fn pops(beat: F64) -> F64 {
  strike(beat, 0.4, 90.0)
    + strike(beat + 0.07, 2.0 / 7.0, 200.0)
    + strike(beat + 0.03, 2.0 / 13.0, 400.0)
}

// Its tone starts afresh each time, so ticks that coincide add up whatever their pitches.
fn tick(beat: F64, note: F64) -> F64 { wave(note, since_beat(beat, 1.0)) * strike(beat, 1.0, 70.0) }

fn peal(time: F64, beat: F64, low: F64, high: F64) -> F64 {
  bells = [(low, 0.0), (fitted((low + high) / 2.0), 0.4), (high, 0.8)]
  bells.sum(((note, delay)) => wave(note, time) * strike(beat - delay, 2.0, 3.0))
}

fn birdsong(time: F64, beat: F64, low: F64, high: F64) -> F64 {
  if beat < 0.6 or 1.2 <= beat < 1.6 { chirp(time, since_beat(beat, 0.2), low, high) } else { 0.0 }
}

fn wave(frequency: F64, time: F64) -> F64 { (tau * frequency * time).sin() }
fn since_beat(beat: F64, period: F64) -> F64 { beat - (beat / period).floor() * period }

// Jumps to 1 once in each period, and then dies away.
fn strike(beat: F64, period: F64, decay: F64) -> F64 { (-decay * since_beat(beat, period)).exp() }

// Glides from the low note to the high one in a tenth of a second.
fn chirp(time: F64, age: F64, low: F64, high: F64) -> F64 {
  if age > 0.1 { return 0.0 }
  wave(5.0, age) * (tau * (low * time + (high - low) * 5.0 * age * age)).sin()
}

// White noise through a band-pass filter, scaled to about the strength of a sine wave.
fn noise_between(low: F64, high: F64, seed: Int) -> List<F64> {
  (slow, fast) = (smoothing(low), smoothing(high))
  var rng = random.new(u64(seed)), once = 0.0, twice = 0.0, bass = 0.0
  var noise = List<F64>()
  for _ in 0..loop_seconds * sample_rate {
    once += fast * (rng.float() - 0.5 - once)
    twice += fast * (once - twice)
    bass += slow * (twice - bass)
    noise.push(twice - bass)
  }

  scale = 0.7 / strength(noise)
  noise.map(value => value * scale)
}

fn smoothing(cutoff: F64) -> F64 { 1.0 - (-tau * cutoff / F64(sample_rate)).exp() }

fn strength(values: [F64]) -> F64 {
  (values.sum(value => value * value) / F64(values.size)).sqrt()
}

// Gives every loop the same average power, so that only its level in the plan sets its volume.
fn leveled(values: [F64]) -> List<F32> {
  scale = 0.1 / strength(values)
  values.map(value => F32((value * scale).clamp(-1.0, 1.0)))
}
