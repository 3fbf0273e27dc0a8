// Which of a plan's things an edit keeps, and in what order.
//
// A thing is known by its place in a list, so removing or reordering renumbers others. The new
// plan, the stops' changes, the roster and the words for what was lost all go by one Lineup.
import ./plan { Plan, Stop, StopChange, Thing, floors_beside }

// Each list has the old positions of the things that are kept, in their new order.
pub data Lineup { rooms: List<Int>, doors: List<Int>, sounds: List<Int>, stops: List<Int> }

// Keeps everything where it is.
pub fn Lineup.new(plan: Plan) -> Lineup {
  Lineup {
    rooms: List.filled_by(plan.rooms.size, index => index),
    doors: List.filled_by(plan.doors.size, index => index),
    sounds: List.filled_by(plan.sounds.size, index => index),
    stops: List.filled_by(plan.stops.size, index => index),
  }
}

fn Lineup.of_kind(self, thing: Thing) -> edit List<Int> {
  match thing {
    :room(_) => @rooms
    :door(_) => @doors
    :sound(_) => @sounds
    :stop(_) => @stops
  }
}

pub fn Lineup.drop(edit self, thing: Thing) {
  @of_kind(thing).retain(index => index != thing.index())
}

// Drops whatever has lost its wall or its floor. Doors go first, since things can stand on them.
pub fn Lineup.drop_strays(edit self, plan: Plan) {
  rooms = @rooms.map(index => plan.rooms[index])
  @doors.retain(index => floors_beside(rooms, plan.doors[index].at) is not none)
  ground = Plan { ..Plan(), rooms, doors: @doors.map(index => plan.doors[index]) }
  @sounds.retain(index => ground.can_stand_at(plan.sounds[index].at))
  @stops.retain(index => ground.can_stand_at(plan.stops[index].at))
}

// Finds a thing by its new number, unless it has been dropped.
pub fn Lineup.follow(self, thing: Thing) -> Thing? {
  thing.numbered(try @of_kind(thing).find(thing.index()))
}

// The plan with just the things that are kept.
pub fn Lineup.arrange(self, plan: Plan) -> Plan {
  if self == Lineup(plan) { return plan }
  Plan {
    ..plan,
    rooms: @rooms.map(index => plan.rooms[index]),
    doors: @doors.map(index => plan.doors[index]),
    sounds: @sounds.map(index => plan.sounds[index]),
    stops: @stops.map(index => Stop {
      ..plan.stops[index],
      changes: plan.stops[index].changes.filter_map(change => @follow_change(change)),
    }),
  }
}

// A stop's change keeps to its door or sound, and is dropped with it.
fn Lineup.follow_change(self, change: StopChange) -> StopChange? {
  index = (try @follow(change.subject())).index()
  match change {
    :door(_, state) => :door(index, state)
    :sound(_, is_on) => :sound(index, is_on)
  }
}
