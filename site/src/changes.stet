// Every change that can be made to a plan.
import ./grid { Area, Cell }
import ./hearing { Soundscape, is_no_louder }
import ./plan {
  Door, DoorState, Flaw, Plan, Room, Stop, StopChange, Thing, floors_beside, is_valid,
}
import ./sound { Character, Sound }

pub type Change =
  | add_room(Area)
  | add_door(Cell)
  | add_sound(Character, Cell)
  | add_stop(Cell)
  | move(thing: Thing, dx: Int, dy: Int)
  | remove(Thing)
  | resize_room(Int, Area)
  | set_door(Int, DoorState)
  | set_sound(Int, Sound)
  | toggle_sound(Int)
  | toggle_ducking(Int)
  | set_stop_change(stop: Int, change: StopChange)
  | remove_stop_change(stop: Int, subject: Thing)
  | reorder_stops(order: List<Int>)
  | rename_room(Int, Text)
  | rename_level(Text)

// The door key opens or closes the door on a square, or else adds one there.
pub fn for_door_key(plan: Plan, at: Cell) -> Change {
  claim if plan.door_at(at) is some(index) {
    result == :set_door(
      index,
      if plan.doors[index].state is :closed | :locked { :open } else { :closed },
    )
  }

  match plan.door_at(at) {
    some(index) => :set_door(index, if plan.doors[index].is_open() { :closed } else { :open })
    none => :add_door(at)
  }
}

// Pressing the door key on an open door closes it, and makes nothing louder for any listener.
pub proof fn the_door_key_makes_nothing_louder(
  before: Soundscape,
  after: Soundscape,
  at: Cell,
  listener: Cell,
) {
  require is_valid(before.plan) and before.plan.doors.has(Door { at, state: :open })
  require apply(before.plan, for_door_key(before.plan, at)) returns next and after.plan == next

  claim after.plan.doors.has(Door { at, state: :closed })
  claim is_no_louder(before.listen(listener), after.listen(listener))

  hearing.closing_doors_makes_nothing_louder(before, after, listener)
}

// Fails with the Flaw that the change would cause.
pub fn apply(plan: Plan, change: Change) -> Plan {
  claim if succeeds { is_valid(result) }

  // Opening, closing or locking a door is never refused, and changes nothing else.
  claim if change is :set_door(index, state) and is_valid(plan) {
    spec door = Door { ..plan.doors[index], state }
    succeeds
      and result == Plan { ..plan, doors: result.doors }
      and result.doors == plan.doors.with_item_at(index, door)
  }

  var next = plan
  match change {
    :add_room(floor) => next.rooms.push(Room { name: new_room_name(plan), floor })
    :add_door(at) => next.doors.push(Door { at })
    :add_sound(character, at) => next.sounds.push(new_sound(plan, character, at))
    :add_stop(at) => next.stops.push(Stop { at })
    :move(thing, dx, dy) => move(edit next, thing, dx, dy)
    :remove(thing) => remove(edit next, thing)
    :resize_room(index, floor) => {
      next.rooms[index].floor = floor
      drop_strays(edit next)
    }
    :set_door(index, state) => next.doors[index].state = state
    :set_sound(index, sound) => next.sounds[index] = sound
    :toggle_sound(index) => next.sounds[index].is_on = not plan.sounds[index].is_on
    :toggle_ducking(index) => next.sounds[index].ducks_others = not plan.sounds[index].ducks_others
    :set_stop_change(stop, wanted) => set_change(edit next.stops[stop], wanted)
    :remove_stop_change(stop, subject) =>
      next.stops[stop].changes.retain(other => other.subject() != subject)
    :reorder_stops(order) => next.stops = order.map(index => plan.stops[index])
    :rename_room(index, name) => next.rooms[index].name = name
    :rename_level(name) => next.name = name
  }

  if next.flaw() is some(flaw) { fail flaw }
  next
}

// Finds a thing again once the change has turned `before` into `after`, unless it has gone.
pub fn follow(thing: Thing, change: Change, before: Plan, after: Plan) -> Thing? {
  if change is :reorder_stops(order) and thing is :stop(index) {
    return :stop(try order.find(index))
  }

  if not survives(thing, change, before, after) { return none }
  earlier = List.filled_by(thing.index(), index => thing.numbered(index))
  thing.numbered(earlier.count(other => survives(other, change, before, after)))
}

// Whatever is moved takes its footing along. Anything else goes if it has lost its wall or floor.
fn survives(thing: Thing, change: Change, before: Plan, after: Plan) -> Bool {
  if change == :remove(thing) { return false }
  at = match thing {
    :room(_) => return true
    :door(index) => before.doors[index].at
    :sound(index) => before.sounds[index].at
    :stop(index) => before.stops[index].at
  }

  is_supported = if thing is :door(_) {
    after.door_at(at) is not none
  } else {
    after.can_stand_at(at)
  }

  match change {
    :move(:room(index), _, _) => is_supported or before.rooms[index].floor.has(at)
    :remove(_) | :resize_room(_, _) => is_supported
    else => true
  }
}

fn new_room_name(plan: Plan) -> Text {
  var number = plan.rooms.size + 1
  while plan.rooms.any(room => room.name == "Room {number}") { number += 1 }
  "Room {number}"
}

fn new_sound(plan: Plan, character: Character, at: Cell) -> Sound {
  is_humming_door = character == :humming and plan.door_at(at) is not none
  base = if is_humming_door { "Humming door" } else { character.source }
  var name: Text = base, number = 1
  while plan.sounds.any(sound => sound.name == name) {
    number += 1
    name = "{base} {number}"
  }

  Sound { ..Sound(character, at), name }
}

// It takes the place of any change that the stop has for the same door or sound.
fn set_change(edit stop: Stop, change: StopChange) {
  match stop.changes.find_where(other => other.subject() == change.subject()) {
    some(index) => stop.changes[index] = change
    none => stop.changes.push(change)
  }
}

// A room or a door takes its sounds and stops along.
fn move(edit plan: Plan, thing: Thing, dx: Int, dy: Int) {
  match thing {
    :sound(index) => shift(edit plan.sounds[index].at, dx, dy)
    :stop(index) => shift(edit plan.stops[index].at, dx, dy)
    :door(index) => {
      square = Area.between(plan.doors[index].at, plan.doors[index].at)
      shift_contents(edit plan, square, dx, dy)
      shift(edit plan.doors[index].at, dx, dy)
    }
    :room(index) => {
      floor = plan.rooms[index].floor
      shift_contents(edit plan, floor, dx, dy)
      plan.rooms[index].floor = floor.moved(dx, dy) else fail Flaw.off_the_grid
      drop_strays(edit plan)
    }
  }
}

fn shift(edit cell: Cell, dx: Int, dy: Int) {
  cell = cell.moved(dx, dy) else fail Flaw.off_the_grid
}

fn shift_contents(edit plan: Plan, area: Area, dx: Int, dy: Int) {
  for edit sound in plan.sounds {
    if area.has(sound.at) { shift(edit sound.at, dx, dy) }
  }

  for edit stop in plan.stops {
    if area.has(stop.at) { shift(edit stop.at, dx, dy) }
  }
}

fn remove(edit plan: Plan, thing: Thing) {
  match thing {
    :room(index) => _ = plan.rooms.remove(index)
    :door(index) => remove_door(edit plan, index)
    :sound(index) => remove_sound(edit plan, index)
    :stop(index) => _ = plan.stops.remove(index)
  }

  drop_strays(edit plan)
}

// Removes whatever has lost its wall or its floor. Doors go first, since things can stand on them.
fn drop_strays(edit plan: Plan) {
  for index in reverse 0..plan.doors.size {
    if floors_beside(plan.rooms, plan.doors[index].at) is none { remove_door(edit plan, index) }
  }

  for index in reverse 0..plan.sounds.size {
    if not plan.can_stand_at(plan.sounds[index].at) { remove_sound(edit plan, index) }
  }

  plan.stops = plan.stops.filter(stop => plan.can_stand_at(stop.at))
}

fn remove_door(edit plan: Plan, index: Int) {
  _ = plan.doors.remove(index)
  close_gap(edit plan.stops, :door(index))
}

fn remove_sound(edit plan: Plan, index: Int) {
  _ = plan.sounds.remove(index)
  close_gap(edit plan.stops, :sound(index))
}

// Drops the changes to what has gone. Those to later things of its kind follow them up their list.
fn close_gap(edit stops: List<Stop>, gone: Thing) {
  for edit stop in stops {
    stop.changes = stop.changes
      .filter(change => change.subject() != gone)
      .map(change => match (change, gone) {
        (:door(index, state), :door(gap)) if index > gap => StopChange.door(index - 1, state)
        (:sound(index, is_on), :sound(gap)) if index > gap => StopChange.sound(index - 1, is_on)
        else => change
      })
  }
}
