// Carries a sound through a level.
//
// In its own room, a sound goes straight to the listener. Walls stop it, so it reaches any other
// room by the loudest chain of doorways. As in many audio game engines, it loses a fixed number of
// decibels for each step that it travels.
import ./grid { Area, Cell, distance }
import ./plan { Door, Plan, Room, are_apart, floors_beside, is_in_side_wall }
import ./sound { Pitch, Sound }

part proofs/acoustics
part proofs/settling
part proofs/ways
part ways

// Tenths of a decibel. A sound that has faded to nothing is at 0.
pub type Level = Int where 0 <= it <= 900

const doorway_loss = 20
const full_bend_loss = 60

// Even the loudest sound has faded to nothing after this many doorways.
const most_doorways = 900 / doorway_loss

// High sounds fade sooner than low ones, from 1 dB a step up to 1.7 dB.
fn travel_loss(pitch: Pitch, from: Cell, to: Cell) -> Int {
  claim distance(from, to) <= result and 10 * result <= 17 * distance(from, to)

  distance(from, to) * (20 + pitch.low + pitch.high) / 20
}

// A closed door also stops more of a high sound, from 10 dB up to 24 dB.
fn door_loss(pitch: Pitch, is_open: Bool) -> Int {
  claim if is_open { result == 20 } else { 120 <= result <= 260 }

  if is_open { doorway_loss } else { doorway_loss + 100 + 10 * (pitch.low + pitch.high) }
}

// One way through a door.
data Portal { at: Cell, from: Area, into: Area, is_open: Bool }

fn portals_of(rooms: [Room], doors: [Door]) -> List<Portal> {
  doors.flat_map(door => both_ways(rooms, door))
}

fn both_ways(rooms: [Room], door: Door) -> List<Portal> {
  (one, other) = floors_beside(rooms, door.at) else return []
  [
    Portal { at: door.at, from: one, into: other, is_open: door.is_open() },
    Portal { at: door.at, from: other, into: one, is_open: door.is_open() },
  ]
}

// Sound spills out of a doorway in every direction, but it's weaker the farther it has to turn.
fn bend_loss(doorway: Cell, into: Area, to: Cell) -> Int {
  claim 0 <= result <= 60

  (dx, dy) = ((to.x - doorway.x).abs(), (to.y - doorway.y).abs())
  sideways = if into.west <= doorway.x <= into.east { dx } else { dy }
  if sideways == 0 { 0 } else { full_bend_loss * sideways / (dx + dy) }
}

fn direct_level(sound: Sound, to: Cell) -> Level {
  max(0, 10 * sound.loudness - travel_loss(sound.pitch, sound.at, to))
}

// What's left at `to` of a sound that came out of the portal at `level`. A doorway is on the edge
// of two rooms, and `within` picks one of them.
fn spill(portal: Portal, level: Level, pitch: Pitch, to: Cell, within: Area?) -> Level {
  claim result <= level

  if portal.at == to or not portal.into.touches(to) { return 0 }
  if within is some(floor) and floor != portal.into { return 0 }
  max(0, level - travel_loss(pitch, portal.at, to) - bend_loss(portal.at, portal.into, to))
}

data Spill { level: Level, portal: Int }

// The level is 0, and the portal means nothing, if no portal brings any sound.
fn loudest_spill(
  portals: [Portal],
  levels: [Level],
  pitch: Pitch,
  to: Cell,
  within: Area?,
) -> Spill {
  require levels.size == portals.size
  claim every i in 0..portals.size {
    spill(portals[i], levels[i], pitch, to, within) <= result.level
  }

  claim if result.level > 0 {
    0 <= result.portal < portals.size
      and result.level == spill(portals[result.portal], levels[result.portal], pitch, to, within)
  }

  var best = Spill { level: 0, portal: 0 }
  for index, portal in portals {
    level = spill(portal, levels[index], pitch, to, within)
    if level > best.level { best = Spill { level, portal: index } }
  }

  best
}

fn is_fed_directly(portal: Portal, sound: Sound) -> Bool {
  portal.from.touches(sound.at) and portal.at != sound.at
}

fn level_past(portal: Portal, portals: [Portal], levels: [Level], sound: Sound) -> Level {
  require levels.size == portals.size

  arriving = if is_fed_directly(portal, sound) {
    direct_level(sound, portal.at)
  } else {
    loudest_spill(portals, levels, sound.pitch, portal.at, portal.from).level
  }

  max(0, arriving - door_loss(sound.pitch, portal.is_open))
}

// Carries the sound one doorway farther.
fn advance(portals: [Portal], levels: [Level], sound: Sound) -> List<Level> {
  require levels.size == portals.size

  portals.map(portal => level_past(portal, portals, levels, sound))
}

fn settle(portals: [Portal], levels: List<Level>, sound: Sound, rounds: Size) -> List<Level> {
  require levels.size == portals.size
  claim result.size == portals.size

  next = advance(portals, levels, sound)
  if rounds == 0 or next == levels { levels } else { settle(portals, next, sound, rounds - 1) }
}

// Everywhere that one sound gets to. `levels` has its level just past each portal.
pub type Field { sound: Sound, rooms: List<Room>, portals: List<Portal>, levels: List<Level> }
  claim @levels.size == @portals.size

  // The sound has been carried as far as it goes, so one more round would change nothing.
  claim is_settled(@portals, @levels, @sound)

pub fn Field.new(plan: Plan, sound: Sound) -> Field {
  portals = portals_of(plan.rooms, plan.doors)
  levels = settle(portals, silence(portals.size), sound, most_doorways)
  proof settling_ends(portals, silence(portals.size), sound, most_doorways)
  Field { sound, rooms: plan.rooms_touching(sound.at), portals, levels }
}

fn silence(size: Size) -> List<Level> { List.filled(size, 0) }

// `doorway` is where the sound seems to come from, if it's from another room.
pub data Arrival { level: Level, doorway: Cell? }

// The listener has to be on a floor or in a doorway.
pub fn Field.arrival(self, listener: Cell) -> Arrival {
  if @is_in_room_with(listener) {
    return Arrival { level: direct_level(@sound, listener), doorway: none }
  }

  best = loudest_spill(@portals, @levels, @sound.pitch, listener, none)
  if best.level == 0 { return Arrival { level: 0, doorway: none } }
  Arrival { level: best.level, doorway: @portals[best.portal].at }
}

fn Field.is_in_room_with(self, listener: Cell) -> Bool {
  @rooms.any(room => room.floor.touches(listener))
}

// The way back from a listener who hears the sound, through each doorway, to its source.
pub fn Field.path_from(self, listener: Cell) -> List<Cell> {
  var path: List<Cell> = [listener], at = listener, within: Area? = none
  var is_home = @is_in_room_with(listener)
  while not is_home {
    best = loudest_spill(@portals, @levels, @sound.pitch, at, within)
    if best.level == 0 { return [] }
    portal = @portals[best.portal]
    path.push(portal.at)
    at = portal.at
    within = portal.from
    is_home = is_fed_directly(portal, @sound)
  }

  path + [@sound.at]
}

// Closing a door never makes anything louder, for any sound and any listener.
pub proof fn closing_a_door_is_never_louder(
  before: Plan,
  after: Plan,
  sound: Sound,
  listener: Cell,
) {
  require after.rooms == before.rooms and only_closes(before.doors, after.doors)

  claim Field(after, sound).arrival(listener).level <= Field(before, sound).arrival(listener).level

  closing_quietens_the_field(before, after, sound, listener)
}

// The doors are the same ones, and none has been opened.
pub spec fn only_closes(before: [Door], after: [Door]) -> Bool {
  after.size == before.size and every i in 0..after.size {
    after[i].at == before[i].at and (before[i].is_open() or not after[i].is_open())
  }
}

// A sound in the listener's room comes straight from its source. Any other that gets there comes
// from a door in a wall of the listener's room.
//
// `sound_takes_the_loudest_way` implies most of this. It stays because it's SPEC.md's own rule,
// said without the ways and losses that the other is defined by, so a slip in those can't make it
// pass. It also holds for rooms that aren't apart, and for a doorway that's given with no sound
// left.
pub proof fn other_rooms_are_heard_from_a_doorway(plan: Plan, sound: Sound, listener: Cell) {
  spec heard = Field(plan, sound).arrival(listener)
  spec is_same_room = any room in plan.rooms {
    room.floor.touches(sound.at) and room.floor.touches(listener)
  }

  claim if is_same_room { heard.doorway is none }
  claim if not is_same_room and heard.level > 0 { heard.doorway is not none }
  claim if heard.doorway is some(doorway) {
    (any door in plan.doors { door.at == doorway })
      and any room in plan.rooms { room.floor.touches(doorway) and room.floor.touches(listener) }
  }

  portals_are_doors(plan.rooms, plan.doors)
}

// Neither a sound's role nor its ducking the others has any effect on where it carries.
pub proof fn carrying_ignores_role_and_ducking(
  before: Plan,
  after: Plan,
  sound: Sound,
  recast: Sound,
  listener: Cell,
) {
  require after.rooms == before.rooms and after.doors == before.doors
  require recast == Sound { ..sound, role: recast.role, ducks_others: recast.ducks_others }

  claim Field(after, recast).arrival(listener) == Field(before, sound).arrival(listener)

  portals = Field(before, sound).portals
  settling_ignores_role_and_ducking(portals, silence(portals.size), sound, recast, most_doorways)
}
