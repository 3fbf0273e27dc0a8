// The level as it stands along the route, once some of the stops have made their changes.
import ./plan { Door, DoorState, Plan, Stop }
import ./sound { Sound }

// The level with its doors and sounds as they are after its first `passed` stops.
pub fn after(plan: Plan, passed: Int) -> Plan {
  require 0 <= passed <= plan.stops.size

  stops = plan.stops[..passed]
  Plan {
    ..plan,
    doors: List.filled_by(plan.doors.size, index => {
      Door { ..plan.doors[index], state: door_state(stops, index) else plan.doors[index].state }
    }),
    sounds: List.filled_by(plan.sounds.size, index => {
      Sound { ..plan.sounds[index], is_on: sound_state(stops, index) else plan.sounds[index].is_on }
    }),
  }
}

// What the last of these stops to change the door set it to.
fn door_state(stops: [Stop], door: Int) -> DoorState? {
  for stop in reverse stops {
    for change in stop.changes {
      if change is :door(index, state) and index == door { return state }
    }
  }

  none
}

fn sound_state(stops: [Stop], sound: Int) -> Bool? {
  for stop in reverse stops {
    for change in stop.changes {
      if change is :sound(index, is_on) and index == sound { return is_on }
    }
  }

  none
}
