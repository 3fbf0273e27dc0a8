// The small pieces that the page's sentences are made from.
import unicode
import ./acoustics { Level }
import ./grid { Area, Cell }
import ./plan { Plan, Room, StopChange, Thing }
import ./runs { Run }
import ./sound { Pitch, Sound }

// A level with no route has no warnings, so whatever tells of that has to say this too.
pub const nothing_checked = "Nothing is checked until there's a route."

const band_names: List<Text> = [
  "63 Hz", "125 Hz", "250 Hz", "500 Hz", "1 kHz", "2 kHz", "4 kHz", "8 kHz",
]

pub fn pitch_range(pitch: Pitch) -> Text {
  if pitch.low == pitch.high { return "around {band_names[pitch.low]}" }
  "{band_names[pitch.low]} to {band_names[pitch.high]}"
}

pub fn nature(sound: Sound) -> Text {
  "{sound.character.name} {sound.role.name} sound, {sound.loudness} dB, {pitch_range(sound.pitch)}"
}

pub fn on_or_off(is_on: Bool) -> Str {
  if is_on { "on" } else { "off" }
}

// The nearest whole number, so a lower level never shows as a higher figure.
pub fn decibels(level: Level) -> Int {
  claim 10 * result - 5 <= level < 10 * result + 5

  (level + 5) / 10
}

pub fn position(cell: Cell) -> Text { "column {cell.x}, row {cell.y}" }
pub fn size_of(area: Area) -> Text { "{area.width()} by {area.depth()}" }

pub fn steps(run: Run) -> Text {
  if run.size() == 1 { "Step {run.first + 1}" } else { "Steps {run.first + 1} to {run.last + 1}" }
}

// Joins the items as in "a, b and c".
pub fn listed(items: [Text]) -> Text {
  if items.size < 2 { return items.join("") }
  "{items[..items.size - 1].join(", ")} and {items[items.size - 1]}"
}

// A name is saved as it's typed, so it may be blank.
fn name_or(name: Str, fallback: Str) -> Text {
  trimmed = unicode.trim(name)
  if trimmed.is_empty() { fallback } else { trimmed }
}

pub fn level_name(plan: Plan) -> Text { name_or(plan.name, "Unnamed level") }
pub fn room_name(room: Room) -> Text { name_or(room.name, "Unnamed room") }

pub fn sound_name(plan: Plan, index: Int) -> Text {
  name_or(plan.sounds[index].name, "Unnamed sound")
}

pub fn name_of(plan: Plan, thing: Thing) -> Text {
  match thing {
    :room(index) => room_name(plan.rooms[index])
    :door(index) => "Door {index + 1}"
    :sound(index) => sound_name(plan, index)
    :stop(index) => "Stop {index + 1}"
  }
}

fn outcome(plan: Plan, change: StopChange) -> Text {
  match change {
    :door(index, state) => "door {index + 1} is {state.name}"
    :sound(index, is_on) => "{sound_name(plan, index)} is {on_or_off(is_on)}"
  }
}

// The sentence that tells of a stop's changes, if it has any.
pub fn changes_at(plan: Plan, stop: Int) -> Text? {
  outcomes = plan.stops[stop].changes_in_order().map(change => outcome(plan, change))
  if outcomes.is_empty() { none } else { "Then {listed(outcomes)}." }
}

// Names the room that a square is in, or those that share it as a wall.
pub fn rooms_at(plan: Plan, cell: Cell) -> Text { listed(plan.rooms_touching(cell).map(room_name)) }

// Names somewhere that a player can stand.
pub fn place(plan: Plan, cell: Cell) -> Text {
  rooms = rooms_at(plan, cell)
  if plan.door_at(cell) is none { rooms } else { "the doorway between {rooms}" }
}

expect listed(["a"]) == "a" and listed(["a", "b", "c"]) == "a, b and c"
expect decibels(304) == 30 and decibels(305) == 31
