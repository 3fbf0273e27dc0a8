// What a sound is like, wherever it's heard from.
import json { Json }
import ./grid { Cell }

pub const softest = 35
pub const loudest = 90

// Decibels, on the sound's own square.
pub type Loudness = Int where softest <= it <= loudest

// One of the eight octave bands, from 63 Hz to 8 kHz.
pub type Band = Int where 0 <= it <= 7

// The bands that a sound fills, which include both ends.
pub data Pitch is Json { low: Band, high: Band } where low <= high

pub fn Pitch.band_count(self) -> Int { @high - @low + 1 }

pub fn Pitch.shared_bands(self, other: Pitch) -> Int {
  claim result
    == range_list(0, 8).count(band => @low <= band <= @high and other.low <= band <= other.high)

  max(0, min(@high, other.high) - max(@low, other.low) + 1)
}

// The columns describe a newly placed sound of each character.
pub table Character | source: Str | loudness: Loudness | low: Band | high: Band {
  splashing         | "Fountain"  | 58                 | 3         | 6
  ticking           | "Clock"     | 50                 | 4         | 5
  humming           | "Hum"       | 46                 | 1         | 2
  crackling         | "Fire"      | 50                 | 4         | 7
  chiming           | "Chimes"    | 52                 | 4         | 5
  chirping          | "Bird"      | 54                 | 5         | 6
  whooshing         | "Wind"      | 48                 | 2         | 4
  rumbling          | "Engine"    | 66                 | 0         | 2
}

pub Character is Json

// A player steers by landmarks and clues, and mustn't miss a clue. Background only gets in the way.
pub type Role = landmark | clue | background
pub Role is Json

pub data Sound is Json {
  name: Text,
  at: Cell,
  character: Character,
  loudness: Loudness,
  pitch: Pitch,
  role: Role = :landmark,
  is_on: Bool = true,
  ducks_others: Bool = false,
}

pub fn Sound.new(character: Character, at: Cell) -> Sound {
  pitch = Pitch { low: character.low, high: character.high }
  Sound { name: character.source, at, character, loudness: character.loudness, pitch }
}

pub fn Sound.is_guide(self) -> Bool { @role != :background }

// Two sounds are too alike if they have one character, and share at least half of the narrower
// one's pitch range.
pub fn are_alike(a: Sound, b: Sound) -> Bool {
  spec twice_shared = 2 * a.pitch.shared_bands(b.pitch)
  claim result
    == (a.character == b.character
      and (twice_shared > a.pitch.high - a.pitch.low or twice_shared > b.pitch.high - b.pitch.low))

  narrower = min(a.pitch.band_count(), b.pitch.band_count())
  a.character == b.character and 2 * a.pitch.shared_bands(b.pitch) >= narrower
}

pub proof fn twins_are_alike_and_strangers_are_not(a: Sound, b: Sound) {
  claim are_alike(a, b) == are_alike(b, a)
  claim if a.character == b.character and a.pitch == b.pitch { are_alike(a, b) }
  claim if a.character != b.character or a.pitch.high < b.pitch.low { not are_alike(a, b) }
}
