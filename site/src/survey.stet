// Everything that's worked out from a plan.
import ./hearing { Heard, Soundscape }
import ./plan { Plan }
import ./route { Route }
import ./warnings { Warning }

// `heard` has what's heard at each of the route's steps.
pub type Survey {
  pub readonly plan: Plan,
  pub readonly soundscape: Soundscape,
  pub readonly route: Route,
  pub readonly heard: List<List<Heard>>,
  pub readonly warnings: List<Warning>,
}

pub fn Survey.new(plan: Plan) -> Survey {
  soundscape = Soundscape(plan)
  way = route.find(plan)
  heard = way.steps.map(step => soundscape.listen(step.at))
  Survey { plan, soundscape, route: way, heard, warnings: warnings.find(plan, way, heard) }
}

// Counts the steps that have something to steer by.
pub fn Survey.guided_steps(self) -> Int {
  @heard.count(here => not hearing.guides(@plan, here).is_empty())
}
