// The rules for a warning's cause, which `find` is proved to follow.
part of causes

pub spec fn is_true_cause(plan: Plan, route: Route, lack: Lack, cause: Cause) -> Bool {
  is_ducking_to_blame = any step in 0..route.steps.size { is_mended(plan, route, lack, step) }
  is_in_reach = any step in 0..route.steps.size { is_reached(plan, route, lack, step) }
  match cause {
    :out_of_reach => not is_ducking_to_blame and not is_in_reach
    :background => not is_ducking_to_blame and is_in_reach
    :ducking(by) => is_ducking_to_blame and names_the_duckers(plan, route, lack, by)
  }
}

// They're the sounds that duck at the steps where ducking makes the difference, in the plan's
// order.
spec fn names_the_duckers(plan: Plan, route: Route, lack: Lack, by: [Int]) -> Bool {
  (every j in 0..by.size, i in 0..j { by[i] < by[j] }) and every sound: Int {
    by.has(sound) == any step in 0..route.steps.size {
      is_mended(plan, route, lack, step) and ducks_at_step(plan, route, sound, step)
    }
  }
}

spec fn ducks_at_step(plan: Plan, route: Route, sound: Int, step: Int) -> Bool {
  level = stages.after(plan, route.stops_passed(step))
  0 <= sound < plan.sounds.size
    and hearing.ducks_at(level, level.sounds[sound], route.steps[step].at)
}

spec fn unducked_at(plan: Plan, route: Route, step: Int) -> Plan {
  stages.after(plan.without_ducking(), route.stops_passed(step))
}

// With nothing ducking, the step would have something to steer by, or the missed clue would be
// heard.
spec fn is_mended(plan: Plan, route: Route, lack: Lack, step: Int) -> Bool {
  (level, at) = (unducked_at(plan, route, step), route.steps[step].at)
  match lack {
    :guide(run) => run.first <= step <= run.last and any sound in 0..plan.sounds.size {
      plan.sounds[sound].role != :background
        and hearing.is_audible(level, sound, at)
        and hearing.stands_out(level, sound, at)
    }
    :clue(clue) => hearing.is_audible(level, clue, at)
  }
}

// With nothing ducking, a landmark or a clue would be heard at this step of a silent stretch.
spec fn is_reached(plan: Plan, route: Route, lack: Lack, step: Int) -> Bool {
  lack is :guide(run) and run.first <= step <= run.last and any sound in 0..plan.sounds.size {
    plan.sounds[sound].role != :background
      and hearing.is_audible(unducked_at(plan, route, step), sound, route.steps[step].at)
  }
}

spec fn are_the_duckers(plan: Plan, route: Route, duckers: [List<Int>]) -> Bool {
  duckers.size == route.steps.size and every step in 0..duckers.size {
    every sound: Int {
      duckers[step].has(sound) == ducks_at_step(plan, route, sound, step)
    }
  }
}
