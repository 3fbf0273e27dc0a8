// How each sound should play in the listener's headphones.
import ./grid { Cell, Heading }
import ./hearing { Heard }
import ./plan { Plan }
import ./sound { Character, Pitch }

pub data Timbre { sound: Int, character: Character, pitch: Pitch }

// `pan` goes from -1 at the left to 1 at the right.
pub data Cue { timbre: Timbre, gain: F64, pan: F64, is_behind: Bool }

pub fn cues(plan: Plan, heard: [Heard], listener: Cell, facing: Heading) -> List<Cue> {
  heard.map(one => {
    source = plan.sounds[one.sound]
    from = one.doorway else source.at
    (dx, dy) = (from.x - listener.x, from.y - listener.y)
    rightward = F64(dy * facing.dx - dx * facing.dy)
    Cue {
      timbre: Timbre { sound: one.sound, character: source.character, pitch: source.pitch },
      gain: gain(one.level),
      pan: if from == listener { 0.0 } else { rightward / F64(dx * dx + dy * dy).sqrt() },
      is_behind: dx * facing.dx + dy * facing.dy < 0,
    }
  })
}

// Levels are true to the plan up to 60 dB. Above that they're squeezed, to spare the ears.
fn gain(level: Int) -> F64 {
  decibels = F64(level - 600) / 10.0
  F64(10).pow(min(decibels, decibels / 5.0) / 20.0)
}
