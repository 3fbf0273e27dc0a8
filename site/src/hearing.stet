// What a listener can make out, when all of a level's sounds play at once.
import ./acoustics { Field, Level }
import ./bearing { Bearing, bearing_between }
import ./grid { Cell }
import ./plan { Plan }
import ./sound { Pitch }

// Anything softer than 30 dB is lost under the player's own footsteps.
pub const threshold = 300

// A sound is drowned by one that's 10 dB louder and shares a pitch band, or by any that's 20 dB
// louder.
fn drowning_margin(a: Pitch, b: Pitch) -> Int {
  if a.shared_bands(b) > 0 { 100 } else { 200 }
}

// `sound` and `drowned_by` are positions in the plan's sounds. There's no bearing on a sound's own
// square.
pub data Heard {
  key sound: Int,
  level: Level,
  bearing: Bearing?,
  doorway: Cell?,
  drowned_by: Int? = none,
}

// A player can't hear a sound's role, so background is made out like anything else.
pub fn Heard.is_made_out(self) -> Bool { @drowned_by is none }

pub type Soundscape { pub readonly plan: Plan, pub readonly fields: List<Field> }

pub fn Soundscape.new(plan: Plan) -> Soundscape {
  Soundscape { plan, fields: plan.sounds.map(sound => Field(plan, sound)) }
}

// Every sound that reaches the threshold, the loudest first.
pub fn Soundscape.listen(self, listener: Cell) -> List<Heard> {
  if not @plan.can_stand_at(listener) { return [] }
  var audible = List<Heard>()
  for index, field in @fields {
    if hear(field, index, @plan.sounds[index].at, listener) is some(heard) { audible.push(heard) }
  }

  audible.sort_by(heard => -heard.level)
  audible.map(heard => Heard { ..heard, drowned_by: @drowner(heard, audible) })
}

fn hear(field: Field, sound: Int, source: Cell, listener: Cell) -> Heard? {
  claim (result is none) == (field.arrival(listener).level < 300)
  claim if result is some(heard) { heard.level == field.arrival(listener).level }

  // A sound from another room seems to come from the doorway, wherever its source is.
  claim if result is some(heard) and field.arrival(listener).doorway is some(doorway) {
    heard.doorway == doorway and heard.bearing == bearing_between(listener, doorway)
  }

  arrival = field.arrival(listener)
  if arrival.level < threshold { return none }
  bearing = bearing_between(listener, arrival.doorway else source)
  Heard { sound, level: arrival.level, bearing, doorway: arrival.doorway }
}

fn Soundscape.drowner(self, heard: Heard, audible: [Heard]) -> Int? {
  pitch = @plan.sounds[heard.sound].pitch
  louder = try audible.first_where(other => {
    other.level >= heard.level + drowning_margin(pitch, @plan.sounds[other.sound].pitch)
  })

  louder.sound
}

// The landmarks and clues that aren't drowned, which are all that a player has to steer by.
pub fn guides(plan: Plan, heard: [Heard]) -> List<Heard> {
  heard.filter(one => one.is_made_out() and plan.sounds[one.sound].is_guide())
}
