// The steps that a player takes, from each stop to the next.
import ./grid { Cell, Heading }
import ./plan { Plan }

pub data Step { at: Cell, facing: Heading }

// The first step is the start itself. `arrivals` has the position in `steps` of each stop that's
// reached, and the route ends early if one can't be.
pub data Route { steps: List<Step> = [], arrivals: List<Int> = [] }

// A closed door doesn't stop the player, who opens it and lets it shut again.
pub fn find(plan: Plan) -> Route {
  start = plan.stops.first() else return Route {}
  var route = Route { steps: [Step { at: start, facing: :north }], arrivals: [0] }
  ground = Set.of(plan.standing_places())
  for stop in plan.stops[1..] {
    route.steps += walk(ground, route.steps[route.steps.size - 1], stop) else break
    route.arrivals.push(route.steps.size - 1)
  }

  // The player starts out facing the way that they'll go.
  if route.steps.size > 1 { route.steps[0].facing = route.steps[1].facing }
  route
}

// A shortest walk, which goes straight on for as long as that gets it nearer.
fn walk(ground: Set<Cell>, from: Step, goal: Cell) -> List<Step>? {
  distances = steps_from(ground, goal)
  length = try distances.get(from.at)
  var steps = List<Step>(), last = from
  for remaining in reverse 0..length {
    onward = neighbors(last.at).filter(step => distances.get(step.at) == remaining)
    last = onward.first_where(step => step.facing == last.facing) else onward[0]
    steps.push(last)
  }

  steps
}

fn steps_from(ground: Set<Cell>, goal: Cell) -> Map<Cell, Int> {
  var distances = Map<Cell, Int>(), waiting = Deque<(Cell, Int)>()
  distances[goal] = 0
  waiting.push_back((goal, 0))
  while waiting.pop_front() is some((cell, count)) {
    for heading in Heading.all {
      next = cell.next(heading) else continue
      if distances.has(next) or not ground.has(next) { continue }
      distances[next] = count + 1
      waiting.push_back((next, count + 1))
    }
  }

  distances
}

fn neighbors(cell: Cell) -> List<Step> {
  Heading.all.filter_map(facing => cell.next(facing).map(at => Step { at, facing }))
}
