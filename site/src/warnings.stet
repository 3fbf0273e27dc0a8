// Finds where a blind player would be lost or misled along the route.
import ./causes { Cause, Lack, is_true_cause }
import ./hearing { Heard, guides }
import ./journey { is_heard_along }
import ./plan { Plan }
import ./route { Route }
import ./runs { Run, runs_of }
import ./sound { Sound, are_alike }

part warning_rules

// A sound can be taken for one that was heard up to this many steps earlier.
const remembered_steps = 3

// Each carries its cause. Stops and sounds are named by their positions in the plan.
pub type Warning =
  | silence(steps: Run, cause: Cause)
  | drowned(steps: Run, clue: Int, under: List<Int>)
  | alike(steps: Run, one: Int, other: Int)
  | missed(clue: Int, cause: Cause)
  | no_way(stop: Int, is_locked_out: Bool)

pub fn Warning.kind(self) -> Literal {
  match self {
    :silence(_, _) => "silence"
    :drowned(_, _, _) => "drowned"
    :alike(_, _, _) => "alike"
    :missed(_, _) => "missed"
    :no_way(_, _) => "no-way"
  }
}

pub fn Warning.stretch(self) -> Run? {
  match self {
    :silence(steps, _) | :drowned(steps, _, _) | :alike(steps, _, _) => steps
    :missed(_, _) | :no_way(_, _) => none
  }
}

// `heard` has what's heard at each step. The warnings come in the order that the player meets them.
pub fn find(plan: Plan, route: Route, heard: [List<Heard>]) -> List<Warning> {
  proved require route.arrivals.size <= plan.stops.size and is_heard_along(plan, route, heard)
  claim are_true_warnings(plan, route, heard, result)
  claim have_true_causes(plan, route, result)

  if heard.is_empty() { return [] }
  var found =
    silences_and_misses(plan, route, heard) + drowned_clues(plan, heard) + look_alikes(plan, heard)
  if route.arrivals.size < plan.stops.size {
    found.push(:no_way(route.arrivals.size, route.is_locked_out))
  }

  // The three lists have different kinds of warning, so none repeats another's.
  prove has_no_repeat(found)

  // Each rule is about one kind of warning, so the other kinds don't disturb it.
  prove every warning in found { is_well_formed(warning, heard) }
  prove have_true_causes(plan, route, found)
  prove every clue: Int {
    warns_of_miss(found, clue) == (is_clue(plan, clue) and is_never_heard(heard, clue))
  }

  prove every step: Int {
    warns_of_silence(found, step) == is_silent(plan, heard, step)
  }

  prove every clue: Int, step: Int {
    warns_of_drowning(found, clue, step) == (is_clue(plan, clue) and is_drowned(heard, clue, step))
  }

  prove every one: Int, other: Int, step: Int {
    warns_of_pair(found, one, other, step) == could_mislead(plan, heard, one, other, step)
  }

  in_route_order(found, heard.size)
}

// Those with no stretch come last.
fn in_route_order(found: [Warning], step_count: Int) -> List<Warning> {
  claim every warning: Warning { result.has(warning) == found.has(warning) }
  claim every step: Int {
    warns_of_silence(result, step) == warns_of_silence(found, step)
  }

  claim every clue: Int, step: Int {
    warns_of_drowning(result, clue, step) == warns_of_drowning(found, clue, step)
  }

  claim every one: Int, other: Int, step: Int {
    warns_of_pair(result, one, other, step) == warns_of_pair(found, one, other, step)
  }

  claim every clue: Int { warns_of_miss(result, clue) == warns_of_miss(found, clue) }
  claim if has_no_repeat(found) { has_no_repeat(result) }
  claim is_in_route_order(result, step_count)

  found.sorted_by(warning => warning.stretch()?.first else step_count)
}

// The silent stretches and the missed clues. They're found together, since their causes all come
// from listening once more.
fn silences_and_misses(plan: Plan, route: Route, heard: [List<Heard>]) -> List<Warning> {
  proved require route.arrivals.size <= plan.stops.size and is_heard_along(plan, route, heard)
  claim every warning in result {
    warning is :silence(_, _) | :missed(_, _) and is_well_formed(warning, heard)
  }

  claim have_true_causes(plan, route, result)
  claim has_no_repeat(result)
  claim every step: Int {
    warns_of_silence(result, step) == is_silent(plan, heard, step)
  }

  claim every clue: Int {
    warns_of_miss(result, clue) == (is_clue(plan, clue) and is_never_heard(heard, clue))
  }

  silent = runs_of(heard.map(here => guides(plan, here).is_empty()))
  lacks = silent.map(steps => Lack.guide(steps)) + missed_clues(plan, heard)
  found = as_warnings(causes.find(plan, route, heard, lacks))

  // There's a warning for each lack, and for nothing else.
  prove every step: Int {
    warns_of_silence(found, step) == any run in silent { run.first <= step <= run.last }
  }

  prove every clue: Int { warns_of_miss(found, clue) == lacks.has(:clue(clue)) }
  found
}

fn as_warnings(blamed: [(Lack, Cause)]) -> List<Warning> {
  claim every steps: Run, cause: Cause {
    result.has(:silence(steps, cause)) == blamed.has((:guide(steps), cause))
  }

  claim every clue: Int, cause: Cause {
    result.has(:missed(clue, cause)) == blamed.has((:clue(clue), cause))
  }

  blamed.map(((lack, cause)) => match lack {
    :guide(steps) => Warning.silence(steps, cause)
    :clue(clue) => Warning.missed(clue, cause)
  })
}

fn missed_clues(plan: Plan, heard: [List<Heard>]) -> List<Lack> {
  claim every lack: Lack {
    result.has(lack)
      == (lack is :clue(clue) and is_clue(plan, clue) and is_never_heard(heard, clue))
  }

  claim every j in 0..result.size, i in 0..j { result[i] != result[j] }

  var missed = List<Lack>()
  for clue, sound in plan.sounds {
    invariant every lack: Lack {
      missed.has(lack)
        == (lack is :clue(lost)
          and lost < clue
          and is_clue(plan, lost)
          and is_never_heard(heard, lost))
    }

    if sound.role == :clue and not heard.any(here => here.any(one => one.sound == clue)) {
      missed.push(:clue(clue))
    }
  }

  missed
}

fn drowned_clues(plan: Plan, heard: [List<Heard>]) -> List<Warning> {
  claim every warning in result {
    warning is :drowned(_, _, _) and is_well_formed(warning, heard)
  }

  claim has_no_repeat(result)
  claim every clue: Int, step: Int {
    warns_of_drowning(result, clue, step) == (is_clue(plan, clue) and is_drowned(heard, clue, step))
  }

  var found = List<Warning>()
  for index, sound in plan.sounds {
    invariant every warning in found {
      warning is :drowned(_, clue, _) and clue < index and is_well_formed(warning, heard)
    }

    invariant has_no_repeat(found)
    invariant every clue: Int, step: Int {
      warns_of_drowning(found, clue, step)
        == (clue < index and is_clue(plan, clue) and is_drowned(heard, clue, step))
    }

    if sound.role == :clue { found += drownings(index, heard) }
  }

  found
}

fn drownings(clue: Int, heard: [List<Heard>]) -> List<Warning> {
  claim every warning in result { warning is :drowned(_, lost, _) and lost == clue }
  claim every step: Int {
    warns_of_drowning(result, clue, step) == is_drowned(heard, clue, step)
  }

  drowners: List<Int?> = heard.map(here => here.first_where(one => one.sound == clue)?.drowned_by)
  runs_of(drowners.map(drowner => drowner is not none))
    .map(steps => Warning.drowned(steps, clue, each_once(drowners[steps.first..=steps.last])))
}

fn each_once(drowners: [Int?]) -> List<Int> {
  claim every sound: Int { result.has(sound) == drowners.has(sound) }

  var under = List<Int>()
  for drowner in drowners {
    if drowner is some(sound) and not under.has(sound) { under.push(sound) }
  }

  under
}

fn look_alikes(plan: Plan, heard: [List<Heard>]) -> List<Warning> {
  claim every warning in result {
    warning is :alike(_, _, _) and is_well_formed(warning, heard)
  }

  claim has_no_repeat(result)
  claim every one: Int, other: Int, step: Int {
    warns_of_pair(result, one, other, step) == could_mislead(plan, heard, one, other, step)
  }

  made_out = heard.map(here => here.filter(one => one.is_made_out()).map(one => one.sound))
  presence = List.filled_by(plan.sounds.size, sound => made_out.map(sounds => sounds.has(sound)))
  prove every sound in 0..plan.sounds.size, step in 0..heard.size {
    presence[sound][step] == makes_out(heard, sound, step)
  }

  var found = List<Warning>()
  for other in 0..plan.sounds.size {
    for one in 0..other {
      invariant every warning in found {
        warning is :alike(_, a, b)
          and (b < other or (b == other and a < one))
          and is_well_formed(warning, heard)
      }

      invariant every a: Int, b: Int, step: Int {
        warns_of_pair(found, a, b, step)
          == ((b < other or (b == other and a < one)) and could_mislead(plan, heard, a, b, step))
      }

      if not can_be_look_alikes(plan.sounds[one], plan.sounds[other]) { continue }
      found += confusions(presence[one], presence[other])
        .map(steps => Warning.alike(steps, one, other))
    }
  }

  found
}

// Nobody steers by background, so it's no harm to take one such sound for another.
fn can_be_look_alikes(a: Sound, b: Sound) -> Bool {
  (a.is_guide() or b.is_guide()) and are_alike(a, b)
}

// The stretches where either sound is made out while the other is too, or only just was.
fn confusions(one: [Bool], other: [Bool]) -> List<Run> {
  proved require one.size == other.size
  claim every run in result { 0 <= run.first <= run.last < one.size }
  claim every j in 0..result.size, i in 0..j { result[i].last + 1 < result[j].first }
  claim every step: Int {
    (any run in result { run.first <= step <= run.last })
      == (0 <= step < one.size and any earlier in max(0, step - 3)..=step {
        (one[step] and other[earlier]) or (other[step] and one[earlier])
      })
  }

  runs_of(List.filled_by(one.size, step => {
    since = max(0, step - remembered_steps)
    (one[step] and other[since..=step].has(true)) or (other[step] and one[since..=step].has(true))
  }))
}
