// What a listener can make out, when all of a level's sounds play at once.
import ./acoustics { Arrival, Field, Level, is_true_arrival, only_closes }
import ./bearing { Bearing, bearing_between }
import ./grid { Cell }
import ./plan { Plan, is_ground, is_valid }
import ./sound { Pitch, Sound }

part ducking_rules
part hearing_rules

// Anything softer than 30 dB is lost under the player's own footsteps.
pub const threshold = 300

// A ducked sound is 10 dB softer, however many sounds duck it.
const ducking_loss = 100

// A sound is drowned by one that's 10 dB louder and shares a pitch band, or by any that's 20 dB
// louder.
fn drowning_margin(a: Pitch, b: Pitch) -> Int {
  if a.shared_bands(b) > 0 { 100 } else { 200 }
}

// `sound` and `drowned_by` are positions in the plan's sounds. There's no bearing on a sound's own
// square.
pub data Heard {
  key sound: Int,
  level: Level,
  bearing: Bearing?,
  doorway: Cell?,
  is_ducked: Bool = false,
  drowned_by: Int? = none,
}

// A player can't hear a sound's role, so background is made out like anything else.
pub fn Heard.is_made_out(self) -> Bool { @drowned_by is none }

// Where a sound ducks the others, which is wherever it would be heard with every door open. If it
// ducked only where it's heard now, closing a door on it would make the other sounds louder.
// There's no field for a sound that doesn't duck, or is off.
pub data Reach { field: Field? }

// Gives one for each of the plan's sounds.
pub fn ducking_reaches(plan: Plan) -> List<Reach> {
  opened = plan.with_doors_open()
  plan.sounds.map(sound => Reach {
    field: if sound.ducks_others and sound.is_on { some(Field(opened, sound)) } else { none },
  })
}

pub fn Reach.has(self, cell: Cell) -> Bool {
  @field is some(field) and field.arrival(cell).level >= threshold
}

pub type Soundscape {
  pub readonly plan: Plan,
  pub readonly fields: List<Field>,
  reaches: List<Reach>,
}
  claim @fields.size == @plan.sounds.size
  claim every sound in @plan.sounds { Field(@plan, sound) returns _ }
  claim every i in 0..@fields.size { @fields[i] == Field(@plan, @plan.sounds[i]) }
  claim has_every_reach(@plan)
  claim every listener: Cell {
    (any reach in @reaches { reach.has(listener) }) == is_ducking_at(@plan, listener)
  }

pub fn Soundscape.new(plan: Plan) -> Soundscape {
  Soundscape {
    plan,
    fields: plan.sounds.map(sound => Field(plan, sound)),
    reaches: ducking_reaches(plan),
  }
}

// Every sound that's on and reaches the threshold after any ducking, the loudest first.
pub fn Soundscape.listen(self, listener: Cell) -> List<Heard> {
  claim is_true_hearing(@plan, listener, result)

  if not @plan.can_stand_at(listener) { return [] }
  is_ducking = @reaches.any(reach => reach.has(listener))
  var audible = List<Heard>()
  for index, field in @fields {
    invariant every one in audible { one.sound < index and is_as_it_arrives(@plan, listener, one) }
    invariant audible.all_distinct(one => one.sound)
    invariant every sound in 0..index {
      (any one in audible { one.sound == sound }) == (level_of(@plan, sound, listener) >= 300)
    }

    source = @plan.sounds[index]
    if not source.is_on { continue }
    is_ducked = is_ducking and not source.ducks_others
    if hear(field, index, source.at, listener, is_ducked) is some(heard) { audible.push(heard) }
  }

  prove has_what_is_audible(@plan, listener, audible)
  audible.sort_by(heard => -heard.level)
  prove has_what_is_audible(@plan, listener, audible)
  @with_drowners(audible)
}

fn Soundscape.with_drowners(self, audible: [Heard]) -> List<Heard> {
  proved require is_loudest_first(audible)
  proved require every one in audible { 0 <= one.sound < @plan.sounds.size }
  claim result.size == audible.size
  claim every i in 0..result.size {
    result[i] == Heard { ..audible[i], drowned_by: result[i].drowned_by }
  }

  claim shows_what_is_drowned(@plan, result)

  audible.map(heard => Heard { ..heard, drowned_by: @drowner(heard, audible) })
}

fn hear(field: Field, sound: Int, source: Cell, listener: Cell, is_ducked: Bool) -> Heard? {
  spec left = field.arrival(listener).level - (if is_ducked { 100 } else { 0 })
  claim (result is none) == (left < 300)
  claim if result is some(heard) { heard.level == left and heard.is_ducked == is_ducked }

  // A sound from another room seems to come from the doorway, wherever its source is.
  claim if result is some(heard) and field.arrival(listener).doorway is some(doorway) {
    heard.doorway == doorway and heard.bearing == bearing_between(listener, doorway)
  }

  arrival = field.arrival(listener)
  level = if is_ducked { arrival.level - ducking_loss } else { arrival.level }
  if level < threshold { return none }
  bearing = bearing_between(listener, arrival.doorway else source)
  Heard { sound, level, bearing, doorway: arrival.doorway, is_ducked }
}

fn Soundscape.drowner(self, heard: Heard, audible: [Heard]) -> Int? {
  pitch = @plan.sounds[heard.sound].pitch
  louder = try audible.first_where(other => {
    other.level >= heard.level + drowning_margin(pitch, @plan.sounds[other.sound].pitch)
  })

  louder.sound
}

// The landmarks and clues that aren't drowned, which are all that a player has to steer by.
pub fn guides(plan: Plan, heard: [Heard]) -> List<Heard> {
  heard.filter(one => one.is_made_out() and plan.sounds[one.sound].is_guide())
}
