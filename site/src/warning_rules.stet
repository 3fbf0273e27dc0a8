// The rules for warnings, which `find` is proved to follow.
part of warnings

pub spec fn are_true_warnings(
  plan: Plan,
  route: Route,
  heard: [List<Heard>],
  found: [Warning],
) -> Bool {
  // A step is in a silent stretch just when there's nothing there to steer by.
  silences_are_right = every step: Int {
    warns_of_silence(found, step) == is_silent(plan, heard, step)
  }

  // A clue is reported at just the steps where it's drowned.
  drownings_are_right = every clue: Int, step: Int {
    warns_of_drowning(found, clue, step) == (is_clue(plan, clue) and is_drowned(heard, clue, step))
  }

  // It's missed just if there's a route, and it's heard nowhere along that.
  misses_are_right = every clue: Int {
    warns_of_miss(found, clue)
      == (is_clue(plan, clue) and heard.size > 0 and is_never_heard(heard, clue))
  }

  // Two sounds are reported at just the steps where a player could take one for the other.
  pairs_are_right = every one: Int, other: Int, step: Int {
    warns_of_pair(found, one, other, step) == could_mislead(plan, heard, one, other, step)
  }

  // Only the first stop that the route doesn't get to is reported.
  stops_are_right = every stop: Int, is_locked_out: Bool {
    found.has(:no_way(stop, is_locked_out))
      == (heard.size > 0
        and stop == route.arrivals.size
        and stop < plan.stops.size
        and is_locked_out == route.is_locked_out)
  }

  silences_are_right
    and drownings_are_right
    and misses_are_right
    and pairs_are_right
    and stops_are_right
    and is_in_route_order(found, heard.size)
    and has_no_repeat(found)
    and every warning in found { is_well_formed(warning, heard) }
}

// `are_true_warnings` covers the causes of the other kinds.
pub spec fn have_true_causes(plan: Plan, route: Route, found: [Warning]) -> Bool {
  (every steps: Run, cause: Cause {
    if found.has(:silence(steps, cause)) { is_true_cause(plan, route, :guide(steps), cause) }
  })
    and every clue: Int, cause: Cause {
      if found.has(:missed(clue, cause)) { is_true_cause(plan, route, :clue(clue), cause) }
    }
}

spec fn is_in_route_order(found: [Warning], step_count: Int) -> Bool {
  every i in 1..found.size {
    (found[i - 1].stretch()?.first else step_count) <= (found[i].stretch()?.first else step_count)
  }
}

// No fault is reported twice, and no stretch is split in two.
spec fn has_no_repeat(found: [Warning]) -> Bool {
  every j in 0..found.size, i in 0..j { not is_same_fault(found[i], found[j]) }
}

spec fn is_same_fault(one: Warning, other: Warning) -> Bool {
  match (one, other) {
    (:silence(a, _), :silence(b, _)) => meet(a, b)
    (:drowned(a, clue, _), :drowned(b, lost, _)) => clue == lost and meet(a, b)
    (:alike(a, x, y), :alike(b, p, q)) => (x, y) == (p, q) and meet(a, b)
    (:missed(clue, _), :missed(lost, _)) => clue == lost
    else => one == other
  }
}

spec fn meet(a: Run, b: Run) -> Bool { a.first <= b.last + 1 and b.first <= a.last + 1 }

// A stretch lies on the route, and a drowned clue is blamed on just the sounds that drowned it
// there.
spec fn is_well_formed(warning: Warning, heard: [List<Heard>]) -> Bool {
  opaque

  (if warning.stretch() is some(steps) { 0 <= steps.first <= steps.last < heard.size })
    and if warning is :drowned(steps, clue, under) {
      every sound: Int {
        under.has(sound)
          == any step in steps.first..=steps.last { drowner_at(heard, clue, step) == sound }
      }
    }
}

spec fn warns_of_silence(found: [Warning], step: Int) -> Bool {
  any warning in found {
    warning is :silence(steps, _) and steps.first <= step <= steps.last
  }
}

pub spec fn is_silent(plan: Plan, heard: [List<Heard>], step: Int) -> Bool {
  0 <= step < heard.size and every one in heard[step] {
    one.drowned_by is not none or plan.sounds[one.sound].role == :background
  }
}

spec fn warns_of_drowning(found: [Warning], clue: Int, step: Int) -> Bool {
  any warning in found {
    warning is :drowned(steps, lost, _) and lost == clue and steps.first <= step <= steps.last
  }
}

spec fn is_clue(plan: Plan, sound: Int) -> Bool {
  0 <= sound < plan.sounds.size and plan.sounds[sound].role == :clue
}

spec fn is_drowned(heard: [List<Heard>], sound: Int, step: Int) -> Bool {
  drowner_at(heard, sound, step) is not none
}

spec fn drowner_at(heard: [List<Heard>], sound: Int, step: Int) -> Int? {
  (try heard.get(step)).first_where(one => one.sound == sound)?.drowned_by
}

spec fn warns_of_miss(found: [Warning], clue: Int) -> Bool {
  any warning in found { warning is :missed(lost, _) and lost == clue }
}

spec fn is_never_heard(heard: [List<Heard>], sound: Int) -> Bool {
  every here in heard, one in here { one.sound != sound }
}

spec fn warns_of_pair(found: [Warning], one: Int, other: Int, step: Int) -> Bool {
  any warning in found {
    warning is :alike(steps, a, b) and a == one and b == other and steps.first <= step <= steps.last
  }
}

spec fn makes_out(heard: [List<Heard>], sound: Int, step: Int) -> Bool {
  0 <= step < heard.size
    and any one in heard[step] { one.sound == sound and one.drowned_by is none }
}

// The rule for look-alikes. A pair is named in the plan's order.
spec fn could_mislead(plan: Plan, heard: [List<Heard>], one: Int, other: Int, step: Int) -> Bool {
  if not (0 <= one < other < plan.sounds.size) { return false }
  (a, b) = (plan.sounds[one], plan.sounds[other])
  are_alike(a, b)
    and not (a.role == :background and b.role == :background)
    and any earlier in step - 3..=step {
      (makes_out(heard, one, step) and makes_out(heard, other, earlier))
        or (makes_out(heard, other, step) and makes_out(heard, one, earlier))
    }
}

pub proof fn an_unreported_clue_is_made_out(
  plan: Plan,
  route: Route,
  heard: [List<Heard>],
  found: [Warning],
  clue: Int,
) {
  require every here in heard, one in here { 0 <= one.sound < plan.sounds.size }
  require are_true_warnings(plan, route, heard, found) and found.is_empty()
  require is_clue(plan, clue) and 0 < heard.size <= Int.max_value()

  claim any step in 0..heard.size { makes_out(heard, clue, step) }

  if heard.find_where(here => here.any(one => one.sound == clue)) is some(step) {
    // It's heard at this step, and no warning says that it's drowned there.
    prove not is_drowned(heard, clue, step)
  }
}

// Making just one of two look-alikes background never takes a step out of their warning.
pub proof fn background_hides_no_look_alike(
  before: Plan,
  after: Plan,
  heard: [List<Heard>],
  changed: Size,
  kept: Size,
  step: Int,
) {
  require max(changed, kept) < before.sounds.size and after.sounds.size == before.sounds.size
  require after.sounds[changed] == Sound { ..before.sounds[changed], role: :background }
  require after.sounds[kept] == before.sounds[kept] and before.sounds[kept].role != :background

  spec one = min(changed, kept)
  spec other = max(changed, kept)
  claim if could_mislead(before, heard, one, other, step) {
    could_mislead(after, heard, one, other, step)
  }
}
