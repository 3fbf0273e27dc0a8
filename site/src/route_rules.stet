// The rule for the route, which `find` is proved to follow.
part of route

// The route takes a shortest walk to each stop in turn, of those that enter no door that's locked
// by then. It ends early only if none of those leads to the next one, and is then locked out just
// if another walk does.
pub spec fn is_true_route(plan: Plan, route: Route) -> Bool {
  if plan.stops.is_empty() { return route.steps.is_empty() and route.arrivals.is_empty() }
  reached = route.arrivals.size
  goes_from_stop_to_stop(plan, route)
    and if reached < plan.stops.size {
      (from, to) = (plan.stops[reached - 1].at, plan.stops[reached].at)
      has_no_free_walk(plan, reached, from, to)
        and if route.is_locked_out {
          any steps: List<Step> { is_walk(plan, squares(from, steps), from, to) }
        } else {
          every cells: List<Cell> { not is_walk(plan, cells, from, to) }
        }
    }
}

spec fn goes_from_stop_to_stop(plan: Plan, route: Route) -> Bool {
  (steps, arrivals) = (route.steps, route.arrivals)
  0 < arrivals.size <= plan.stops.size
    and arrivals[0] == 0
    and arrivals[arrivals.size - 1] == steps.size - 1
    and (every step in steps { is_ground(plan, step.at) })
    and (every i in 1..steps.size { follows(steps[i - 1], steps[i]) })
    and (every i in 0..arrivals.size {
      0 <= arrivals[i] < steps.size and steps[arrivals[i]].at == plan.stops[i].at
    })
    and every i in 1..arrivals.size {
      arrivals[i - 1] <= arrivals[i]
        and (every step in arrivals[i - 1] + 1..=arrivals[i] {
          not is_locked(plan, i, steps[step].at)
        })
        and is_least(plan, i, arrivals[i] - arrivals[i - 1], plan.stops[i - 1].at, plan.stops[i].at)
    }
}

// A step goes one square, in the direction that the player then faces.
spec fn follows(last: Step, step: Step) -> Bool {
  step.at.x == last.at.x + step.facing.dx and step.at.y == last.at.y + step.facing.dy
}

spec fn is_least(plan: Plan, passed: Int, count: Int, from: Cell, to: Cell) -> Bool {
  opaque

  every cells: List<Cell> {
    if is_free_walk(plan, passed, cells, from, to) { count <= cells.size - 1 }
  }
}

spec fn has_no_free_walk(plan: Plan, passed: Int, from: Cell, to: Cell) -> Bool {
  every cells: List<Cell> { not is_free_walk(plan, passed, cells, from, to) }
}

// A walk that steps into no locked door, though it may start in one.
spec fn is_free_walk(plan: Plan, passed: Int, cells: [Cell], from: Cell, to: Cell) -> Bool {
  is_walk(plan, cells, from, to)
    and every i in 1..cells.size { not is_locked(plan, passed, cells[i]) }
}

// Whether the square has a door that's locked once the first `passed` stops have been reached.
pub spec fn is_locked(plan: Plan, passed: Int, cell: Cell) -> Bool {
  any door in stages.after(plan, passed).doors { door.at == cell and door.state == :locked }
}

// Any way over floors and through doors, whether they're open, closed or locked.
spec fn is_walk(plan: Plan, cells: [Cell], from: Cell, to: Cell) -> Bool {
  joins(cells, from, to) and every cell in cells { is_ground(plan, cell) }
}

spec fn squares(start: Cell, steps: [Step]) -> [Cell] { [start] + steps.map(step => step.at) }

spec fn joins(cells: [Cell], from: Cell, to: Cell) -> Bool {
  cells.size > 0
    and cells[0] == from
    and cells[cells.size - 1] == to
    and every i in 1..cells.size { are_beside(cells[i - 1], cells[i]) }
}

spec fn are_beside(a: Cell, b: Cell) -> Bool { (a.x - b.x).abs() + (a.y - b.y).abs() == 1 }
