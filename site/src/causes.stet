// Finds what's to blame for a silent stretch or a missed clue, by listening with nothing ducking.
import ./acoustics { Field }
import ./hearing { Heard, Soundscape, guides, is_true_hearing }
import ./plan { Plan }
import ./route { Route }
import ./stages
import ./survey
import ./warnings { Warning }

// `by` has positions in the plan's sounds.
pub type Cause = out_of_reach | background | ducking(by: List<Int>)

// Gives one for each warning, which is none for the kinds that have just one possible cause.
pub fn find(plan: Plan, route: Route, heard: [List<Heard>], found: [Warning]) -> List<Cause?> {
  // Listening again takes as long as the first time, so it's done only where it can matter.
  if not found.any(warning => warning is :silence(_) | :missed(_)) { return found.map(_ => none) }
  unducked: List<List<Heard>> = if plan.sounds.any(sound => sound.ducks_others) {
    survey.heard_along(route, Soundscape(plan.without_ducking()))
  } else {
    copy heard
  }

  duckers = duckers_along(plan, route)
  found.map(warning => cause_of(plan, warning, unducked, duckers))
}

// The sounds that duck the others at each step.
fn duckers_along(plan: Plan, route: Route) -> List<List<Int>> {
  opened = plan.with_doors_open()
  levels = List.filled_by(plan.stops.size + 1, passed => stages.after(plan, passed))
  var duckers = route.steps.map(_ => List<Int>())
  for index, sound in plan.sounds {
    if not sound.ducks_others { continue }
    reach = Field(opened, sound)
    for number, step in route.steps {
      is_on = levels[route.stops_passed(number)].sounds[index].is_on
      if is_on and reach.arrival(step.at).level >= hearing.threshold { duckers[number].push(index) }
    }
  }

  duckers
}

fn cause_of(plan: Plan, warning: Warning, unducked: [List<Heard>], duckers: [List<Int>]) -> Cause? {
  match warning {
    :silence(run) => {
      steps = List.filled_by(run.size(), offset => run.first + offset)
      mended = steps.filter(step => not guides(plan, unducked[step]).is_empty())
      if not mended.is_empty() { return ducking_at(plan, mended, duckers) }
      is_heard = steps.any(step => unducked[step].any(one => plan.sounds[one.sound].is_guide()))
      if is_heard { :background } else { :out_of_reach }
    }
    :missed(clue) => {
      steps = List.filled_by(unducked.size, step => step)
      mended = steps.filter(step => unducked[step].any(one => one.sound == clue))
      if mended.is_empty() { :out_of_reach } else { ducking_at(plan, mended, duckers) }
    }
    else => none
  }
}

fn ducking_at(plan: Plan, steps: [Int], duckers: [List<Int>]) -> Cause {
  sounds = List.filled_by(plan.sounds.size, sound => sound)
  :ducking(sounds.filter(sound => steps.any(step => duckers[step].has(sound))))
}
