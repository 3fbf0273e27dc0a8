// What's heard at each step of the route, as the level then stands.
import ./hearing { Heard, Soundscape, is_true_hearing }
import ./plan { Plan }
import ./route { Route }
import ./stages

pub fn heard_along(way: Route, start: Soundscape) -> List<List<Heard>> {
  spec plan = start.plan

  proved require way.arrivals.size <= plan.stops.size
  claim is_heard_along(plan, way, result)

  var heard = List<List<Heard>>(), passed = 0, now = copy start
  for index, step in way.steps {
    invariant now.plan == stages.after(plan, passed)

    if way.stops_passed(index) != passed {
      passed = way.stops_passed(index)
      level = stages.after(start.plan, passed)
      if level != now.plan { now = Soundscape(level) }
    }

    heard.push(now.listen(step.at))
  }

  heard
}

pub spec fn is_heard_along(plan: Plan, route: Route, heard: [List<Heard>]) -> Bool {
  heard.size == route.steps.size and every i in 0..heard.size {
    is_true_hearing(stages.after(plan, route.stops_passed(i)), route.steps[i].at, heard[i])
  }
}
