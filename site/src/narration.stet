// What's said as the cursor moves about the plan.
import ./grid { Cell, Heading }
import ./hearing { Heard, Soundscape }
import ./phrases { name_of, rooms_at, sound_name }
import ./plan { Plan, Thing }

// Where the square is, what's on it, and what a player there would steer by.
pub fn square(soundscape: Soundscape, cell: Cell) -> Text {
  plan = soundscape.plan
  things = plan.things_at(cell).map(thing => mention(plan, thing))
  if things.is_empty() { return "{heading(cell)} {bare_ground(plan, cell)}" }
  landmark = match hearing.guides(plan, soundscape.listen(cell)).first() {
    some(heard) => "Steer by {sound_heard(plan, heard, none)}."
    none => "No landmark to steer by."
  }

  "{heading(cell)} {things.join(". ")}. {landmark}"
}

pub fn heading(cell: Cell) -> Text { "Column {cell.x}, row {cell.y}." }

fn mention(plan: Plan, thing: Thing) -> Text {
  match thing {
    :door(index) => {
      door = plan.doors[index]
      "{name_of(plan, thing)}, {door.state.name}, between {rooms_at(plan, door.at)}"
    }
    :sound(index) if not plan.sounds[index].is_on => "{name_of(plan, thing)}, off"
    else => name_of(plan, thing)
  }
}

fn bare_ground(level: Plan, cell: Cell) -> Text {
  if level.rooms_touching(cell).is_empty() { return "Open ground." }
  if plan.floors_beside(level.rooms, cell) is none { return "Wall of {rooms_at(level, cell)}." }
  "Wall between {rooms_at(level, cell)}. A door fits here."
}

// Directions are the player's own if they're facing somewhere, and otherwise by the compass.
pub fn direction(plan: Plan, heard: Heard, facing: Heading?) -> Text {
  bearing = heard.bearing else return "right here"
  way: Text = match facing {
    some(forward) => bearing.seen_facing(forward).to_player
    none => "to the {bearing.name}"
  }

  doorway = heard.doorway else return way
  door = plan.door_at(doorway) else panic("a doorway is always one of the plan's doors")
  state = plan.doors[door].state
  "{way} through {if state == :open { "" } else { "{state.name} " }}door {door + 1}"
}

// What the other sounds do to this one, to end its description with.
pub fn interference(plan: Plan, heard: Heard) -> Text {
  ducking = if heard.is_ducked { ", ducked" } else { "" }
  louder = heard.drowned_by else return ducking
  "{ducking}, drowned by {sound_name(plan, louder)}"
}

fn sound_heard(plan: Plan, heard: Heard, facing: Heading?) -> Text {
  level = "{phrases.decibels(heard.level)} dB{interference(plan, heard)}"
  "{sound_name(plan, heard.sound)} {direction(plan, heard, facing)}, {level}"
}

pub fn all_heard(plan: Plan, heard: [Heard], facing: Heading?) -> Text {
  if heard.is_empty() { return "Silence." }
  heard.map(one => "{sound_heard(plan, one, facing)}.").join(" ")
}
