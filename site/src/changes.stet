// Every change that can be made to a plan.
import ./grid { Area, Cell }
import ./hearing { Soundscape, is_no_louder }
import ./lineup { Lineup }
import ./plan { Door, DoorState, Flaw, Plan, Room, Stop, StopChange, Thing, is_valid }
import ./sound { Character, Sound }

pub type Change =
  | add_room(Area)
  | add_door(Cell)
  | add_sound(Character, Cell)
  | add_stop(Cell)
  | move(thing: Thing, dx: Int, dy: Int)
  | remove(Thing)
  | resize_room(Int, Area)
  | set_door(Int, DoorState)
  | set_sound(Int, Sound)
  | toggle_sound(Int)
  | toggle_ducking(Int)
  | set_stop_change(stop: Int, change: StopChange)
  | remove_stop_change(stop: Int, subject: Thing)
  | reorder_stops(order: List<Int>)
  | rename_room(Int, Text)
  | rename_level(Text)

// The door key opens or closes the door on a square, or else adds one there.
pub fn for_door_key(plan: Plan, at: Cell) -> Change {
  claim if plan.door_at(at) is some(index) {
    result == :set_door(
      index,
      if plan.doors[index].state is :closed | :locked { :open } else { :closed },
    )
  }

  match plan.door_at(at) {
    some(index) => :set_door(index, if plan.doors[index].is_open() { :closed } else { :open })
    none => :add_door(at)
  }
}

// Pressing the door key on an open door closes it, and makes nothing louder for any listener.
pub proof fn the_door_key_makes_nothing_louder(
  before: Soundscape,
  after: Soundscape,
  at: Cell,
  listener: Cell,
) {
  require is_valid(before.plan) and before.plan.doors.has(Door { at, state: :open })
  require apply(before.plan, for_door_key(before.plan, at)) returns made and after.plan == made.plan

  claim after.plan.doors.has(Door { at, state: :closed })
  claim is_no_louder(before.listen(listener), after.listen(listener))

  hearing.closing_doors_makes_nothing_louder(before, after, listener)
}

// What a change comes to. `strays` are the things that went along with a wall or a floor, by their
// old numbers. `lost_changes` counts the stops' changes that went with a door, a sound or a stop.
pub data Outcome { plan: Plan, lineup: Lineup, strays: List<Thing>, lost_changes: Int }

// Fails with the Flaw that the change would cause.
pub fn apply(plan: Plan, change: Change) -> Outcome {
  claim if succeeds { is_valid(result.plan) }

  // Opening, closing or locking a door is never refused, and changes nothing else.
  claim if change is :set_door(index, state) and is_valid(plan) {
    spec door = Door { ..plan.doors[index], state }
    succeeds
      and result.plan == Plan { ..plan, doors: result.plan.doors }
      and result.plan.doors == plan.doors.with_item_at(index, door)
  }

  draft = altered(plan, change)
  lineup = lineup_for(draft, change)
  next = lineup.arrange(draft)
  if next.flaw() is some(flaw) { fail flaw }
  strays = plan.things().filter(thing => lineup.follow(thing) is none and change != :remove(thing))
  Outcome { plan: next, lineup, strays, lost_changes: change_count(draft) - change_count(next) }
}

fn change_count(plan: Plan) -> Int { plan.stops.sum(stop => stop.changes.size) }

// This alone decides what an edit removes or renumbers. Any other edit that would strand a thing,
// such as moving a sound into a wall, is refused instead.
fn lineup_for(draft: Plan, change: Change) -> Lineup {
  var lineup = Lineup(draft)
  match change {
    :remove(thing) => {
      lineup.drop(thing)
      lineup.drop_strays(draft)
    }
    :move(:room(_), _, _) | :resize_room(_, _) => lineup.drop_strays(draft)
    :reorder_stops(order) => lineup.stops = order
    else => {}
  }

  lineup
}

// Adds and alters things, and leaves each at its place in its list.
fn altered(plan: Plan, change: Change) -> Plan {
  var next = plan
  match change {
    :remove(_) | :reorder_stops(_) => {}
    :add_room(floor) => next.rooms.push(Room { name: new_room_name(plan), floor })
    :add_door(at) => next.doors.push(Door { at })
    :add_sound(character, at) => next.sounds.push(new_sound(plan, character, at))
    :add_stop(at) => next.stops.push(Stop { at })
    :move(thing, dx, dy) => move(edit next, thing, dx, dy)
    :resize_room(index, floor) => next.rooms[index].floor = floor
    :set_door(index, state) => next.doors[index].state = state
    :set_sound(index, sound) => next.sounds[index] = sound
    :toggle_sound(index) => next.sounds[index].is_on = not plan.sounds[index].is_on
    :toggle_ducking(index) => next.sounds[index].ducks_others = not plan.sounds[index].ducks_others
    :set_stop_change(stop, wanted) => set_change(edit next.stops[stop], wanted)
    :remove_stop_change(stop, subject) =>
      next.stops[stop].changes.retain(other => other.subject() != subject)
    :rename_room(index, name) => next.rooms[index].name = name
    :rename_level(name) => next.name = name
  }

  next
}

fn new_room_name(plan: Plan) -> Text {
  var number = plan.rooms.size + 1
  while plan.rooms.any(room => room.name == "Room {number}") { number += 1 }
  "Room {number}"
}

fn new_sound(plan: Plan, character: Character, at: Cell) -> Sound {
  is_humming_door = character == :humming and plan.door_at(at) is not none
  base = if is_humming_door { "Humming door" } else { character.source }
  var name: Text = base, number = 1
  while plan.sounds.any(sound => sound.name == name) {
    number += 1
    name = "{base} {number}"
  }

  Sound { ..Sound(character, at), name }
}

// It takes the place of any change that the stop has for the same door or sound.
fn set_change(edit stop: Stop, change: StopChange) {
  match stop.changes.find_where(other => other.subject() == change.subject()) {
    some(index) => stop.changes[index] = change
    none => stop.changes.push(change)
  }
}

// A room or a door takes its sounds and stops along.
fn move(edit plan: Plan, thing: Thing, dx: Int, dy: Int) {
  match thing {
    :sound(index) => shift(edit plan.sounds[index].at, dx, dy)
    :stop(index) => shift(edit plan.stops[index].at, dx, dy)
    :door(index) => {
      square = Area.between(plan.doors[index].at, plan.doors[index].at)
      shift_contents(edit plan, square, dx, dy)
      shift(edit plan.doors[index].at, dx, dy)
    }
    :room(index) => {
      floor = plan.rooms[index].floor
      shift_contents(edit plan, floor, dx, dy)
      plan.rooms[index].floor = floor.moved(dx, dy) else fail Flaw.off_the_grid
    }
  }
}

fn shift(edit cell: Cell, dx: Int, dy: Int) {
  cell = cell.moved(dx, dy) else fail Flaw.off_the_grid
}

fn shift_contents(edit plan: Plan, area: Area, dx: Int, dy: Int) {
  for edit sound in plan.sounds {
    if area.has(sound.at) { shift(edit sound.at, dx, dy) }
  }

  for edit stop in plan.stops {
    if area.has(stop.at) { shift(edit stop.at, dx, dy) }
  }
}
