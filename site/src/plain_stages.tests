// A slow model of how a level changes, which makes each stop's changes one after another.
import ./hearing { Heard, Soundscape }
import ./plan { Plan }
import ./route { Route }

// A level that's built with its doors and sounds as they are after its first `count` stops, and
// whose own stops change nothing.
pub fn built_after(level: Plan, count: Int) -> Plan {
  var built = level
  for stop in level.stops[..count] {
    for change in stop.changes {
      match change {
        :door(index, state) => built.doors[index].state = state
        :sound(index, is_on) => built.sounds[index].is_on = is_on
      }
    }
  }

  for edit stop in built.stops { stop.changes = [] }
  built
}

// `arrivals` has the step at which each stop is reached. A stop's changes wait for the next one.
pub fn built_at(level: Plan, arrivals: [Int], step: Int) -> Plan {
  built_after(level, arrivals.find_where(arrival => arrival + 1 > step) else arrivals.size)
}

pub fn plainly_heard_along(level: Plan, way: Route) -> List<List<Heard>> {
  var heard = List<List<Heard>>()
  for count, arrival in way.arrivals {
    soundscape = Soundscape(built_after(level, count))
    heard += way.steps[heard.size..arrival + 1].map(step => soundscape.listen(step.at))
  }

  heard
}
