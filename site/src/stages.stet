// The level as it stands along the route, once some of the stops have made their changes.
import ./acoustics
import ./grid { Cell }
import ./hearing { Soundscape, is_no_louder }
import ./plan { Door, DoorState, Plan, Stop, is_valid }
import ./sound { Sound }

part stage_rules

// The level with its doors and sounds as they are after its first `passed` stops.
pub fn after(plan: Plan, passed: Int) -> Plan {
  require 0 <= passed <= plan.stops.size
  claim if passed == 0 { result == plan }

  // Nothing changes but the states of the doors and the sounds.
  claim result == Plan { ..plan, doors: result.doors, sounds: result.sounds }
  claim result.doors.size == plan.doors.size and result.sounds.size == plan.sounds.size
  claim every i in 0..plan.doors.size { result.doors[i].at == plan.doors[i].at }
  claim every i in 0..plan.sounds.size {
    result.sounds[i] == Sound { ..plan.sounds[i], is_on: result.sounds[i].is_on }
  }

  stops = plan.stops[..passed]
  Plan {
    ..plan,
    doors: List.filled_by(plan.doors.size, index => {
      Door { ..plan.doors[index], state: door_state(stops, index) else plan.doors[index].state }
    }),
    sounds: List.filled_by(plan.sounds.size, index => {
      Sound { ..plan.sounds[index], is_on: sound_state(stops, index) else plan.sounds[index].is_on }
    }),
  }
}

// What the last of these stops to change the door set it to.
fn door_state(stops: [Stop], door: Int) -> DoorState? {
  latest = try stops.last_where(stop => door_set_by(stop, door) is not none)
  door_set_by(latest, door)
}

fn door_set_by(stop: Stop, door: Int) -> DoorState? {
  for change in stop.changes {
    if change is :door(index, state) and index == door { return state }
  }

  none
}

fn sound_state(stops: [Stop], sound: Int) -> Bool? {
  latest = try stops.last_where(stop => sound_set_by(stop, sound) is not none)
  sound_set_by(latest, sound)
}

fn sound_set_by(stop: Stop, sound: Int) -> Bool? {
  for change in stop.changes {
    if change is :sound(index, is_on) and index == sound { return is_on }
  }

  none
}
