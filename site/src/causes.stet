// Finds what's to blame for a silent stretch or a missed clue, by listening with nothing ducking.
import ./acoustics { Field }
import ./grid { Cell }
import ./hearing { Heard, Reach, Soundscape }
import ./journey { is_heard_along }
import ./plan { Plan }
import ./route { Route }
import ./sound { Sound }
import ./stages
import ./warnings { Warning }

part cause_rules

// `by` has positions in the plan's sounds.
pub type Cause = out_of_reach | background | ducking(by: List<Int>)

// Gives one for each warning, which is none for the kinds that have just one possible cause.
pub fn find(plan: Plan, route: Route, heard: [List<Heard>], found: [Warning]) -> List<Cause?> {
  proved require route.arrivals.size <= plan.stops.size and is_heard_along(plan, route, heard)
  claim result.size == found.size
  claim every i in 0..found.size { is_true_cause(plan, route, found[i], result[i]) }

  // Listening again takes as long as the first time, so it's done only where it can matter.
  if not found.any(warning => warning is :silence(_) | :missed(_)) { return found.map(_ => none) }
  if not plan.sounds.any(sound => sound.ducks_others) {
    nobody = route.steps.map(_ => List<Int>())
    return found.map(warning => cause_of(plan, route, warning, heard, nobody))
  }

  unducked = journey.heard_along(route, Soundscape(plan.without_ducking()))
  duckers = duckers_along(plan, route)
  found.map(warning => cause_of(plan, route, warning, unducked, duckers))
}

// The sounds that duck the others at each step.
fn duckers_along(plan: Plan, route: Route) -> List<List<Int>> {
  proved require route.arrivals.size <= plan.stops.size
  claim are_the_duckers(plan, route, result)

  // A sound has the same reach whenever it's on, so the reaches are worked out just once.
  all_on = plan.with_sounds_on()
  reaches = hearing.ducking_reaches(all_on)
  levels = List.filled_by(plan.stops.size + 1, passed => stages.after(plan, passed))
  prove every level in levels {
    level.with_doors_open().doors == all_on.with_doors_open().doors
  }

  List.filled_by(route.steps.size, step => {
    duckers_at(levels[route.stops_passed(step)], reaches, route.steps[step].at)
  })
}

// `reaches` has the one that each sound has while it's on.
fn duckers_at(level: Plan, reaches: [Reach], at: Cell) -> List<Int> {
  proved require reaches.size == level.sounds.size
  proved require every i, sound in level.sounds {
    (reaches[i].field is not none) == sound.ducks_others
      and if sound.ducks_others and sound.is_on {
        reaches[i].field == Field(level.with_doors_open(), sound)
      }
  }

  claim every sound: Int {
    result.has(sound)
      == (0 <= sound < reaches.size and hearing.ducks_at(level, level.sounds[sound], at))
  }

  positions(0, reaches.size).filter(sound => level.sounds[sound].is_on and reaches[sound].has(at))
}

fn cause_of(
  plan: Plan,
  route: Route,
  warning: Warning,
  unducked: [List<Heard>],
  duckers: [List<Int>],
) -> Cause? {
  proved require route.arrivals.size <= plan.stops.size
  proved require is_heard_along(plan.without_ducking(), route, unducked)
  proved require are_the_duckers(plan, route, duckers)
  claim is_true_cause(plan, route, warning, result)

  steps = match warning {
    :silence(run) => positions(run.first, run.last + 1)
    :missed(_) => positions(0, unducked.size)
    else => return none
  }

  mended = steps.filter(step => unducked[step].any(one => mends(plan, warning, one)))
  prove every step in 0..unducked.size {
    mended.has(step) == is_mended(plan, route, warning, step)
  } by {
    hearing.what_is_made_out_stands_out(
      unducked_at(plan, route, step),
      route.steps[step].at,
      unducked[step],
    )
  }

  if not mended.is_empty() {
    sounds = positions(0, plan.sounds.size)
    return :ducking(sounds.filter(sound => mended.any(step => duckers[step].has(sound))))
  }

  is_heard = steps.any(step => unducked[step].any(one => plan.sounds[one.sound].is_guide()))
  if warning is :silence(_) and is_heard { :background } else { :out_of_reach }
}

// Whether to hear this at one of the warning's steps would mend it there.
fn mends(plan: Plan, warning: Warning, heard: Heard) -> Bool {
  if warning is :missed(clue) { return heard.sound == clue }
  heard.is_made_out() and plan.sounds[heard.sound].is_guide()
}

fn positions(from: Int, until: Int) -> List<Int> {
  claim every position: Int { result.has(position) == (from <= position < until) }
  claim every j in 0..result.size, i in 0..j { result[i] < result[j] }

  var found = List<Int>()
  for position in from..until { found.push(position) }
  found
}
