// How each sound should play in the listener's headphones.
import ./grid { Cell, Heading }
import ./hearing { Heard, Soundscape }
import ./plan { Plan }
import ./sound { Character, Pitch }

pub data Timbre { sound: Int, character: Character, pitch: Pitch }

// `pan` goes from -1 at the left to 1 at the right.
pub data Cue { timbre: Timbre, gain: F64, pan: F64, is_behind: Bool }

// The most that the gains may add up to, which is just under full scale.
const ceiling = 0.98

// A level has one master volume, at which its loudest square fits with every door open, every sound
// on and nothing ducked. A limiter won't do instead, since it turns the other sounds up when a door
// shuts a loud one away.
pub type Mixer { plan: Plan, master: F64 }

pub fn Mixer.new(plan: Plan) -> Mixer {
  opened = Soundscape(plan.with_doors_open().with_sounds_on().without_ducking())
  var loudest = ceiling
  for place in plan.standing_places() {
    loudest = max(loudest, opened.listen(place).sum(one => gain(one.level)))
  }

  Mixer { plan, master: ceiling / loudest }
}

pub fn Mixer.cues(self, heard: [Heard], listener: Cell, facing: Heading) -> List<Cue> {
  heard.map(one => {
    source = @plan.sounds[one.sound]
    from = one.doorway else source.at
    (dx, dy) = (from.x - listener.x, from.y - listener.y)
    rightward = F64(dy * facing.dx - dx * facing.dy)
    Cue {
      timbre: Timbre { sound: one.sound, character: source.character, pitch: source.pitch },
      gain: @master * gain(one.level),
      pan: if from == listener { 0.0 } else { rightward / F64(dx * dx + dy * dy).sqrt() },
      is_behind: dx * facing.dx + dy * facing.dy < 0,
    }
  })
}

// Levels are true to the plan up to 60 dB. Above that they're squeezed, to spare the ears.
fn gain(level: Int) -> F64 {
  decibels = F64(level - 600) / 10.0
  F64(10).pow(min(decibels, decibels / 5.0) / 20.0)
}
