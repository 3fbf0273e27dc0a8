// The steps that a player takes, from each stop to the next.
import ./grid { Cell, Heading }
import ./plan { Plan, is_ground }
import ./stages

part proofs/route
part route_rules

pub data Step { at: Cell, facing: Heading }

// The first step is the start itself. `arrivals` has the position in `steps` of each stop that's
// reached, and the route ends early if one can't be. It's locked out if only locks prevent that
// leg.
pub data Route { steps: List<Step> = [], arrivals: List<Int> = [], is_locked_out: Bool = false }

// Stops in a row on one square are all reached at the same step.
pub fn Route.stops_at(self, step: Int) -> List<Int> {
  List.filled_by(@arrivals.size, stop => stop).filter(stop => @arrivals[stop] == step)
}

// Counts the stops whose changes are in effect at a step, which are those reached before it.
pub fn Route.stops_passed(self, step: Int) -> Int { @arrivals.count(arrival => arrival < step) }

// A closed door doesn't stop the player, who opens it and lets it shut again.
pub fn find(plan: Plan) -> Route {
  claim if every stop in plan.stops { is_ground(plan, stop.at) } { is_true_route(plan, result) }
  claim result.arrivals.size <= plan.stops.size

  start = plan.stops.first() else return Route {}
  var route = Route { steps: [Step { at: start.at, facing: :north }], arrivals: [0] }
  ground = Set.of(plan.standing_places())
  prove every cell: Cell { ground.has(cell) == is_ground(plan, cell) }
  for done, stop in plan.stops[1..] {
    invariant route.arrivals.size == done + 1 and route.steps.size > 0
    invariant if every one in plan.stops { is_ground(plan, one.at) } {
      goes_from_stop_to_stop(plan, route)
    }

    from = copy route.steps[route.steps.size - 1]
    route.steps += leg(plan, ground, done + 1, from, stop.at) else {
      route.is_locked_out = is_joined(ground, from, stop.at)
      break
    }

    route.arrivals.push(route.steps.size - 1)
  }

  // The player starts out facing the way that they'll go.
  if route.steps.size > 1 { route.steps[0].facing = route.steps[1].facing }
  route
}

// A shortest walk that enters no door that's locked once the first `passed` stops are reached.
fn leg(plan: Plan, ground: Set<Cell>, passed: Int, from: Step, goal: Cell) -> List<Step>? {
  proved require 0 <= passed <= plan.stops.size
  proved require every cell: Cell { ground.has(cell) == is_ground(plan, cell) }
  claim if result is some(steps) {
    (steps.last() else from).at == goal
      and is_least(plan, passed, steps.size, from.at, goal)
      and every i in 0..steps.size {
        follows(if i == 0 { from } else { steps[i - 1] }, steps[i])
          and is_ground(plan, steps[i].at)
          and not is_locked(plan, passed, steps[i].at)
      }
  }

  claim if result is none { has_no_free_walk(plan, passed, from.at, goal) }

  walk(without_locks(ground, stages.after(plan, passed), from.at), from, goal)
}

// Whether there'd be a way if no door were locked.
fn is_joined(ground: Set<Cell>, from: Step, goal: Cell) -> Bool {
  claim if result and ground.has(from.at) {
    any steps: List<Step> { is_walk_on(ground, squares(from.at, steps), from.at, goal) }
  }

  claim if not result {
    every cells: List<Cell> { not is_walk_on(ground, cells, from.at, goal) }
  }

  walk(ground, from, goal) is not none
}

// The player can step out of a locked doorway, so the square that they start from is kept.
fn without_locks(take ground: Set<Cell>, level: Plan, start: Cell) -> Set<Cell> {
  claim every cell: Cell {
    result.has(cell)
      == ((old ground).has(cell)
        and (cell == start
          or not any door in level.doors { door.at == cell and door.state == :locked }))
  }

  for door in level.doors {
    if door.state == :locked and door.at != start { _ = ground.swap_remove(door.at) }
  }

  ground
}

// A shortest walk, which goes straight on for as long as that gets it nearer.
fn walk(ground: Set<Cell>, from: Step, goal: Cell) -> List<Step>? {
  claim if result is some(steps) {
    (steps.last() else from).at == goal and every i in 0..steps.size {
      follows(if i == 0 { from } else { steps[i - 1] }, steps[i])
        and ground.has(steps[i].at)
        and steps[i].at != from.at
    }
  }

  claim every cells: List<Cell> {
    if is_walk_on(ground, cells, from.at, goal) {
      result is some(steps) and steps.size < cells.size
    }
  }

  if not ground.has(goal) { return none }
  distances = steps_from(ground, goal)
  prove every cells: List<Cell> {
    if is_walk_on(ground, cells, from.at, goal) {
      distances.get(from.at) is some(count) and count < cells.size
    }
  } by {
    no_walk_is_shorter(ground, distances, cells, goal)
  }

  length = try distances.get(from.at)
  var steps = List<Step>(), last = from
  for remaining in reverse 0..length {
    invariant steps.size == length - remaining and last == (steps.last() else from)
    invariant distances.get(last.at) == remaining
    invariant every i in 0..steps.size {
      follows(if i == 0 { from } else { steps[i - 1] }, steps[i])
        and ground.has(steps[i].at)
        and steps[i].at != from.at
    }

    onward = neighbors(last.at).filter(step => distances.get(step.at) == remaining)
    last = onward.first_where(step => step.facing == last.facing) else onward[0]
    steps.push(last)
  }

  steps
}

fn steps_from(ground: Set<Cell>, goal: Cell) -> Map<Cell, Int> {
  claim counts_from(ground, result, goal)
  claim every cell, count in result { has_spread(ground, result, cell, count) }

  var distances = Map<Cell, Int>(), waiting = Deque<(Cell, Int)>()
  distances[goal] = 0
  waiting.push_back((goal, 0))
  loop {
    invariant counts_from(ground, distances, goal)
    invariant waiting.size == 0 or is_frontier(distances, waiting, waiting[0].1)
    invariant every known, steps in distances {
      is_waiting(waiting, known) or has_spread(ground, distances, known, steps)
    }

    spec before = waiting
    (cell, count) = waiting.pop_front() else break
    prove every i in 0..waiting.size { waiting[i] == before[i + 1] }
    prove every i in 1..before.size { before[i] == waiting[i - 1] }
    for tried, heading in Heading.all {
      invariant counts_from(ground, distances, goal) and distances.get(cell) == count
      invariant is_frontier(distances, waiting, count)
      invariant every known, steps in distances {
        known == cell or is_waiting(waiting, known) or has_spread(ground, distances, known, steps)
      }

      invariant every earlier: Heading {
        if Int(earlier) < tried and cell.next(earlier) is some(beside) and ground.has(beside) {
          distances.has(beside)
        }
      }

      next = cell.next(heading) else continue
      if distances.has(next) or not ground.has(next) { continue }
      distances[next] = count + 1
      waiting.push_back((next, count + 1))
    }
  }

  distances
}

fn neighbors(cell: Cell) -> List<Step> {
  claim every step in result { cell.next(step.facing) == step.at }

  Heading.all.filter_map(facing => cell.next(facing).map(at => Step { at, facing }))
}
