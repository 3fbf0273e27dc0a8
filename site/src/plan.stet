// A level: its rooms, doors, sounds and route, and what makes one valid.
import json { Json }
import ./grid { Area, Cell, Column, Heading, Row }
import ./sound { Sound }

// The whole level is worked out again at each key press, and these limits keep that quick.
pub const most_rooms = 24
pub const most_doors = 40
pub const most_sounds = 24
pub const most_stops = 16

// A room's walls are the ring of squares round its floor. Neighbors share a wall.
pub data Room is Json { name: Text, floor: Area }

// A locked door passes sound as a closed one does, and bars the player.
pub table DoorState | title: Str {
  open              | "Open"
  closed            | "Closed"
  locked            | "Locked"
}

pub data Door is Json { at: Cell, state: DoorState = :open }

pub fn Door.is_open(self) -> Bool { @state == :open }

// Levels from before there were locks have just the first two fields.
pub data SavedDoor is Json { at: Cell, is_open: Bool = true, is_locked: Bool = false }

pub Door is StandIn {
  fn stand_in(self) -> SavedDoor {
    SavedDoor { at: @at, is_open: @is_open(), is_locked: @state == :locked }
  }

  fn from_stand_in(take saved: SavedDoor) -> Door? {
    Door { at: saved.at, state: try saved_state(saved.is_open, saved.is_locked) }
  }
}

table saved_state(is_open: Bool, is_locked: Bool) -> DoorState? {
  true  | false => :open
  false | false => :closed
  false | true  => :locked
  true  | true  => none
}

// What a stop does to a door or a sound, which is named by its position in the plan.
pub type StopChange = door(index: Int, state: DoorState) | sound(index: Int, is_on: Bool)
pub StopChange is Json
pub DoorState is Json

pub fn StopChange.subject(self) -> Thing {
  match self {
    :door(index, _) => :door(index)
    :sound(index, _) => :sound(index)
  }
}

pub data Stop is Json { at: Cell, changes: List<StopChange> = [] }

// Doors come first, and each kind is in the text view's order.
pub fn Stop.changes_in_order(self) -> List<StopChange> {
  @changes.sorted_by(change => match change {
    :door(index, _) => (0, index)
    :sound(index, _) => (1, index)
  })
}

// In levels from before there were changes, a stop is just its square.
pub data SavedStop is Json { x: Column, y: Row, changes: List<StopChange> = [] }

pub Stop is StandIn {
  fn stand_in(self) -> SavedStop { SavedStop { x: @at.x, y: @at.y, changes: @changes } }

  fn from_stand_in(take saved: SavedStop) -> Stop? {
    Stop { at: Cell { x: saved.x, y: saved.y }, changes: saved.changes }
  }
}

pub data Plan is Json {
  name: Text,
  rooms: List<Room>,
  doors: List<Door>,
  sounds: List<Sound>,
  stops: List<Stop>,
}

pub fn Plan.new() -> Plan {
  Plan { name: "New level", rooms: [], doors: [], sounds: [], stops: [] }
}

pub fn Plan.room_at(self, cell: Cell) -> Int? { @rooms.find_where(room => room.floor.has(cell)) }
pub fn Plan.door_at(self, cell: Cell) -> Int? { @doors.find_where(door => door.at == cell) }
pub fn Plan.sound_at(self, cell: Cell) -> Int? { @sounds.find_where(sound => sound.at == cell) }

// One stop is enough.
pub fn Plan.has_route(self) -> Bool { not @stops.is_empty() }

pub fn Plan.with_doors_open(self) -> Plan {
  claim result == Plan { ..self, doors: result.doors } and result.doors.size == @doors.size
  claim every i in 0..@doors.size { result.doors[i] == Door { at: @doors[i].at, state: :open } }

  Plan { ..self, doors: @doors.map(door => Door { ..door, state: :open }) }
}

pub fn Plan.with_sounds_on(self) -> Plan {
  claim result == Plan { ..self, sounds: result.sounds } and result.sounds.size == @sounds.size
  claim every i in 0..@sounds.size { result.sounds[i] == Sound { ..@sounds[i], is_on: true } }

  Plan { ..self, sounds: @sounds.map(sound => Sound { ..sound, is_on: true }) }
}

pub fn Plan.without_ducking(self) -> Plan {
  claim result == Plan { ..self, sounds: result.sounds } and result.sounds.size == @sounds.size
  claim every i in 0..@sounds.size {
    result.sounds[i] == Sound { ..@sounds[i], ducks_others: false }
  }

  Plan { ..self, sounds: @sounds.map(sound => Sound { ..sound, ducks_others: false }) }
}

pub fn Plan.can_stand_at(self, cell: Cell) -> Bool {
  @room_at(cell) is not none or @door_at(cell) is not none
}

pub fn Plan.standing_places(self) -> List<Cell> {
  claim every cell: Cell { result.has(cell) == is_ground(self, cell) }

  @rooms.flat_map(room => room.floor.cells()) + @doors.map(door => door.at)
}

// The rooms whose floor or wall the square is in. A doorway has two.
pub fn Plan.rooms_touching(self, cell: Cell) -> List<Room> {
  @rooms.filter(room => room.floor.touches(cell))
}

// The floors on the two sides of a square, or none unless it's in a wall that two rooms share.
pub fn floors_beside(rooms: [Room], cell: Cell) -> (Area, Area)? {
  first = try rooms.first_where(room => is_in_side_wall(room.floor, cell))
  last = try rooms.last_where(room => is_in_side_wall(room.floor, cell))
  if first.floor == last.floor { none } else { (first.floor, last.floor) }
}

// Whether the square is in one of the floor's four walls, and not at a corner.
pub fn is_in_side_wall(floor: Area, cell: Cell) -> Bool {
  claim result
    == (not floor.has(cell)
      and any heading: Heading { cell.next(heading) is some(beside) and floor.has(beside) })

  floor.touches(cell)
    and (floor.west <= cell.x <= floor.east) != (floor.north <= cell.y <= floor.south)
}

pub table Flaw | message: Str {
  too_much     | "A level holds up to 24 rooms, 40 doors, 24 sounds and 16 stops."
  off_the_grid | "That would go past the edge of the plan."
  rooms_touch  | "Rooms need one square between them, for the wall."
  stray_door   | "A door goes in a wall that has a room on each side."
  stray_sound  | "A sound goes in a room or on a door."
  stray_stop   | "A stop goes in a room or in a doorway."
  two_doors    | "There is already a door here."
  two_sounds   | "There is already a sound here."
  stray_change | "A stop changes a door or a sound that isn't there."
  two_changes  | "A stop has at most one change for each door or sound."
}

// Every edit, opened file and saved level has to pass this.
pub fn Plan.flaw(self) -> Flaw? {
  claim (result is none) == is_valid(self)

  if @rooms.size > most_rooms or @doors.size > most_doors { return :too_much }
  if @sounds.size > most_sounds or @stops.size > most_stops { return :too_much }
  if any_touch(@rooms) { return :rooms_touch }
  if @doors.any(door => floors_beside(@rooms, door.at) is none) { return :stray_door }
  if has_repeat(@doors.map(door => door.at)) { return :two_doors }
  if @sounds.any(sound => not @can_stand_at(sound.at)) { return :stray_sound }
  if has_repeat(@sounds.map(sound => sound.at)) { return :two_sounds }
  if @stops.any(stop => not @can_stand_at(stop.at)) { return :stray_stop }
  if @stops.any(stop => stop.changes.any(change => not @has_subject(change))) {
    return :stray_change
  }

  if @stops.any(stop => has_repeat(stop.changes.map(change => change.subject()))) {
    return :two_changes
  }

  none
}

// The rules for a level, which `flaw` is proved to follow.
pub spec fn is_valid(plan: Plan) -> Bool {
  plan.rooms.size <= 24
    and plan.doors.size <= 40
    and plan.sounds.size <= 24
    and plan.stops.size <= 16
    and are_apart(plan.rooms)
    and (every door in plan.doors { is_in_shared_wall(plan.rooms, door.at) })
    and (every sound in plan.sounds { is_ground(plan, sound.at) })
    and (every stop in plan.stops { is_ground(plan, stop.at) })
    and all_differ(plan.doors.map(door => door.at))
    and all_differ(plan.sounds.map(sound => sound.at))
    and every stop in plan.stops { are_valid_changes(plan, stop.changes) }
}

// Each is to a door or a sound that's there, and no two are to the same one.
pub spec fn are_valid_changes(plan: Plan, changes: [StopChange]) -> Bool {
  (every change in changes {
    match change {
      :door(index, _) => 0 <= index < plan.doors.size
      :sound(index, _) => 0 <= index < plan.sounds.size
    }
  }) and every j in 0..changes.size, i in 0..j { changes[i].subject() != changes[j].subject() }
}

pub spec fn are_apart(rooms: [Room]) -> Bool {
  every j in 0..rooms.size, i in 0..j { rooms[i].floor.is_apart_from(rooms[j].floor) }
}

spec fn is_in_shared_wall(rooms: [Room], cell: Cell) -> Bool {
  any one in rooms, other in rooms {
    one.floor != other.floor
      and is_in_side_wall(one.floor, cell)
      and is_in_side_wall(other.floor, cell)
  }
}

pub spec fn is_ground(plan: Plan, cell: Cell) -> Bool {
  (any room in plan.rooms { room.floor.has(cell) }) or any door in plan.doors { door.at == cell }
}

spec fn all_differ(cells: [Cell]) -> Bool {
  every j in 0..cells.size, i in 0..j { cells[i] != cells[j] }
}

fn any_touch(rooms: [Room]) -> Bool {
  for index, room in rooms {
    if rooms[..index].any(other => not other.floor.is_apart_from(room.floor)) { return true }
  }

  false
}

fn has_repeat<T: Key + Copy + Owned>(items: [T]) -> Bool { Set.of(items).size < items.size }

fn Plan.has_subject(self, change: StopChange) -> Bool {
  match change {
    :door(index, _) => 0 <= index < @doors.size
    :sound(index, _) => 0 <= index < @sounds.size
  }
}

// Something in a plan, by its position in its list.
pub type Thing = room(Int) | door(Int) | sound(Int) | stop(Int)

pub fn Thing.index(self) -> Int {
  match self {
    :room(index) | :door(index) | :sound(index) | :stop(index) => index
  }
}

// The thing of the same kind at another position.
pub fn Thing.numbered(self, index: Int) -> Thing {
  match self {
    :room(_) => :room(index)
    :door(_) => :door(index)
    :sound(_) => :sound(index)
    :stop(_) => :stop(index)
  }
}

pub fn Plan.things(self) -> List<Thing> {
  List.filled_by(@rooms.size, index => Thing.room(index))
    + List.filled_by(@doors.size, index => Thing.door(index))
    + List.filled_by(@sounds.size, index => Thing.sound(index))
    + List.filled_by(@stops.size, index => Thing.stop(index))
}

// What's on a square, from the top down. A later stop lies on top of an earlier one.
pub fn Plan.things_at(self, cell: Cell) -> List<Thing> {
  var things = List<Thing>()
  if @sound_at(cell) is some(index) { things.push(:sound(index)) }
  for index, stop in reverse @stops {
    if stop.at == cell { things.push(:stop(index)) }
  }

  if @door_at(cell) is some(index) { things.push(:door(index)) }
  if @room_at(cell) is some(index) { things.push(:room(index)) }
  things
}

// Skips ahead to the next object, wall or change of ground, or else to the edge of the grid.
pub fn Plan.next_difference(self, from: Cell, heading: Heading) -> Cell? {
  var at = try from.next(heading)
  is_on_object = @things_at(from).any(thing => thing is not :room(_))
  usual = if is_on_object and @things_at(at) is [:room(_)] { at } else { from }
  while @things_at(at) == @things_at(usual) and @rooms_touching(at) == @rooms_touching(usual) {
    at = at.next(heading) else break
  }

  at
}
