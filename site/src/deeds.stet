// What's said when a plan is changed.
import ./changes { Change, Outcome }
import ./phrases { name_of, place, position, size_of }
import ./plan { DoorState, Plan, StopChange }
import ./survey { Survey }
import ./warnings { Warning }

pub fn describe(change: Change, before: Plan, outcome: Outcome) -> Text {
  "{main_clause(change, before, outcome.plan)}.{losses(outcome)}"
}

fn main_clause(change: Change, before: Plan, after: Plan) -> Text {
  match change {
    :add_room(floor) => "Added {name_of(after, :room(before.rooms.size))}, {size_of(floor)}"
    :add_door(at) => "Added door {after.doors.size}, open, between {phrases.rooms_at(after, at)}"
    :add_sound(_, at) => "Added {name_of(after, :sound(before.sounds.size))} in {place(after, at)}"
    :add_stop(at) => "Added stop {after.stops.size} at {position(at)}"
    :move(thing, dx, dy) => "Moved {name_of(before, thing)} {offset(dx, dy)}"
    :remove(thing) => "Removed {name_of(before, thing)}"
    :resize_room(index, floor) => "Resized {name_of(after, :room(index))} to {size_of(floor)}"
    :set_door(index, state) => "{door_verb(before.doors[index].state, state)} door {index + 1}"
    :set_sound(index, sound) => "Made {name_of(after, :sound(index))} a {phrases.nature(sound)}"
    :toggle_sound(index) =>
      "Made {name_of(after, :sound(index))} start {phrases.on_or_off(after.sounds[index].is_on)}"
    :toggle_ducking(index) => {
      verb = if after.sounds[index].ducks_others { "duck" } else { "stop ducking" }
      "Made {name_of(after, :sound(index))} {verb} the others"
    }
    :set_stop_change(stop, made) => "Made stop {stop + 1} {doing(after, made)}"
    :remove_stop_change(stop, :door(index)) =>
      "Removed stop {stop + 1}'s change to door {index + 1}"
    :remove_stop_change(stop, subject) =>
      "Removed stop {stop + 1}'s change to {name_of(after, subject)}"
    :reorder_stops(_) => "Reordered the stops"
    :rename_room(index, _) => "Named the room {name_of(after, :room(index))}"
    :rename_level(_) => "Named the level {phrases.level_name(after)}"
  }
}

fn doing(plan: Plan, change: StopChange) -> Text {
  match change {
    :door(index, :open) => "open door {index + 1}"
    :door(index, :closed) => "close door {index + 1}"
    :door(index, :locked) => "lock door {index + 1}"
    :sound(index, is_on) => "turn {phrases.sound_name(plan, index)} {phrases.on_or_off(is_on)}"
  }
}

table door_verb(from: DoorState, to: DoorState) -> Str {
  _       | :open   => "Opened"
  :locked | :closed => "Unlocked"
  _       | :closed => "Closed"
  _       | :locked => "Locked"
}

pub fn offset(dx: Int, dy: Int) -> Text {
  var parts = List<Text>()
  if dx != 0 {
    parts.push("{dx.abs()} {if dx > 0 { "east" } else { "west" }}")
  }

  if dy != 0 {
    parts.push("{dy.abs()} {if dy > 0 { "south" } else { "north" }}")
  }

  if parts.is_empty() { "where it was" } else { phrases.listed(parts) }
}

// Names what went along with a wall, a floor or a thing that was removed.
pub fn losses(outcome: Outcome) -> Text {
  counts = [
    (outcome.strays.count(thing => thing is :door(_)), "door", "doors"),
    (outcome.strays.count(thing => thing is :sound(_)), "sound", "sounds"),
    (outcome.strays.count(thing => thing is :stop(_)), "stop", "stops"),
    (outcome.lost_changes, "change", "changes"),
  ]
  lost = counts.filter(row => row.0 > 0).map(((count, one, many)) => count.with_noun(one, many))
  if lost.is_empty() { "" } else { " That also removes {phrases.listed(lost)}." }
}

pub fn warning_news(before: Survey, after: Survey) -> Text {
  if after.plan.has_route() { return change_in(before.warnings, after.warnings) }
  if before.plan.has_route() { " {phrases.nothing_checked}" } else { "" }
}

fn change_in(before: [Warning], after: [Warning]) -> Text {
  if are_same_faults(before, after) { return "" }
  if after.is_empty() { return " No warnings are left." }
  count = after.size.with_noun("warning", "warnings")
  if after.size == before.size { return " Still {count}, with changes." }
  " {count}, {if after.size > before.size { "up" } else { "down" }} from {before.size}."
}

// A silent stretch or a missed clue is the same fault, whatever it's now blamed on.
fn are_same_faults(before: [Warning], after: [Warning]) -> Bool {
  if after.size != before.size { return false }
  for index, now in after {
    is_same = match (before[index], now) {
      (:silence(earlier, _), :silence(steps, _)) => steps == earlier
      (:missed(earlier, _), :missed(clue, _)) => clue == earlier
      else => now == before[index]
    }

    if not is_same { return false }
  }

  true
}
