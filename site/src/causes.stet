// Finds what's to blame for a silent stretch or a missed clue, by listening with nothing ducking.
import ./acoustics { Field }
import ./grid { Cell }
import ./hearing { Heard, Reach, Soundscape }
import ./journey { is_heard_along }
import ./plan { Plan }
import ./route { Route }
import ./runs { Run }
import ./stages

part cause_rules

// `by` has positions in the plan's sounds.
pub type Cause = out_of_reach | background | ducking(by: List<Int>)

// What the player goes without: something to steer by along a stretch, or a clue on the whole
// route.
pub type Lack = guide(steps: Run) | clue(Int)

// Pairs each lack with its cause.
pub fn find(plan: Plan, route: Route, heard: [List<Heard>], lacks: [Lack]) -> List<(Lack, Cause)> {
  proved require route.arrivals.size <= plan.stops.size and is_heard_along(plan, route, heard)
  claim result.size == lacks.size and every i in 0..lacks.size { result[i].0 == lacks[i] }
  claim every lack: Lack, cause: Cause {
    if result.has((lack, cause)) { is_true_cause(plan, route, lack, cause) }
  }

  // Listening again takes as long as the first time, so it's done only where it can matter.
  if lacks.is_empty() { return [] }
  if not plan.sounds.any(sound => sound.ducks_others) {
    return with_causes(plan, route, lacks, heard, route.steps.map(_ => List<Int>()))
  }

  unducked = journey.heard_along(route, Soundscape(plan.without_ducking()))
  with_causes(plan, route, lacks, unducked, duckers_along(plan, route))
}

fn with_causes(
  plan: Plan,
  route: Route,
  lacks: [Lack],
  unducked: [List<Heard>],
  duckers: [List<Int>],
) -> List<(Lack, Cause)> {
  proved require route.arrivals.size <= plan.stops.size
  proved require is_heard_along(plan.without_ducking(), route, unducked)
  proved require are_the_duckers(plan, route, duckers)
  claim every lack: Lack, cause: Cause {
    if result.has((lack, cause)) { is_true_cause(plan, route, lack, cause) }
  }

  lacks.map(lack => (lack, cause_of(plan, route, lack, unducked, duckers)))
}

// The sounds that duck the others at each step.
fn duckers_along(plan: Plan, route: Route) -> List<List<Int>> {
  proved require route.arrivals.size <= plan.stops.size
  claim are_the_duckers(plan, route, result)

  // A sound has the same reach whenever it's on, so the reaches are worked out just once.
  all_on = plan.with_sounds_on()
  reaches = hearing.ducking_reaches(all_on)
  levels = List.filled_by(plan.stops.size + 1, passed => stages.after(plan, passed))
  prove every level in levels {
    level.with_doors_open().doors == all_on.with_doors_open().doors
  }

  List.filled_by(route.steps.size, step => {
    duckers_at(levels[route.stops_passed(step)], reaches, route.steps[step].at)
  })
}

// `reaches` has the one that each sound has while it's on.
fn duckers_at(level: Plan, reaches: [Reach], at: Cell) -> List<Int> {
  proved require reaches.size == level.sounds.size
  proved require every i, sound in level.sounds {
    (reaches[i].field is not none) == sound.ducks_others
      and if sound.ducks_others and sound.is_on {
        reaches[i].field == Field(level.with_doors_open(), sound)
      }
  }

  claim every sound: Int {
    result.has(sound)
      == (0 <= sound < reaches.size and hearing.ducks_at(level, level.sounds[sound], at))
  }

  positions(0, reaches.size).filter(sound => level.sounds[sound].is_on and reaches[sound].has(at))
}

fn cause_of(
  plan: Plan,
  route: Route,
  lack: Lack,
  unducked: [List<Heard>],
  duckers: [List<Int>],
) -> Cause {
  proved require route.arrivals.size <= plan.stops.size
  proved require is_heard_along(plan.without_ducking(), route, unducked)
  proved require are_the_duckers(plan, route, duckers)
  claim is_true_cause(plan, route, lack, result)

  steps = match lack {
    :guide(run) => positions(run.first, run.last + 1)
    :clue(_) => positions(0, unducked.size)
  }

  mended = steps.filter(step => unducked[step].any(one => mends(plan, lack, one)))
  prove every step in 0..unducked.size {
    mended.has(step) == is_mended(plan, route, lack, step)
  } by {
    hearing.what_is_made_out_stands_out(
      unducked_at(plan, route, step),
      route.steps[step].at,
      unducked[step],
    )
  }

  if not mended.is_empty() {
    sounds = positions(0, plan.sounds.size)
    return :ducking(sounds.filter(sound => mended.any(step => duckers[step].has(sound))))
  }

  is_heard = steps.any(step => unducked[step].any(one => plan.sounds[one.sound].is_guide()))
  if lack is :guide(_) and is_heard { :background } else { :out_of_reach }
}

// Whether to hear this at one of the lack's steps would mend it there.
fn mends(plan: Plan, lack: Lack, heard: Heard) -> Bool {
  if lack is :clue(clue) { return heard.sound == clue }
  heard.is_made_out() and plan.sounds[heard.sound].is_guide()
}

fn positions(from: Int, until: Int) -> List<Int> {
  claim every position: Int { result.has(position) == (from <= position < until) }
  claim every j in 0..result.size, i in 0..j { result[i] < result[j] }

  var found = List<Int>()
  for position in from..until { found.push(position) }
  found
}
