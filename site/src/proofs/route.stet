// What the route's search keeps true as it spreads out, and why its counts can't be beaten.
part of route

spec fn is_walk_on(ground: Set<Cell>, cells: [Cell], from: Cell, to: Cell) -> Bool {
  joins(cells, from, to) and every cell in cells { ground.has(cell) }
}

spec fn counts_from(ground: Set<Cell>, distances: Map<Cell, Int>, goal: Cell) -> Bool {
  distances.get(goal) == 0
    and every cell, count in distances { cell == goal or (count > 0 and ground.has(cell)) }
}

// All the ground beside the square has been counted, as at most one step farther.
spec fn has_spread(ground: Set<Cell>, distances: Map<Cell, Int>, cell: Cell, count: Int) -> Bool {
  every beside: Cell {
    if are_beside(cell, beside) and ground.has(beside) {
      distances.get(beside) is some(farther) and farther <= count + 1
    }
  }
}

spec fn is_waiting(waiting: Deque<(Cell, Int)>, cell: Cell) -> Bool {
  any i in 0..waiting.size { waiting[i].0 == cell }
}

// The nearest squares wait first, and no square is more than one step farther than they are.
spec fn is_frontier(distances: Map<Cell, Int>, waiting: Deque<(Cell, Int)>, nearest: Int) -> Bool {
  (every _, count in distances { count <= nearest + 1 })
    and (every i in 0..waiting.size {
      distances.get(waiting[i].0) == waiting[i].1 and nearest <= waiting[i].1
    })
    and every j in 0..waiting.size, i in 0..j { waiting[i].1 <= waiting[j].1 }
}

proof fn no_walk_is_shorter(
  ground: Set<Cell>,
  distances: Map<Cell, Int>,
  cells: [Cell],
  goal: Cell,
) {
  require cells.size > 0 and is_walk_on(ground, cells, cells[0], goal) and distances.get(goal) == 0
  require every cell, count in distances { has_spread(ground, distances, cell, count) }

  claim distances.get(cells[0]) is some(count) and count < cells.size

  if cells.size > 1 { no_walk_is_shorter(ground, distances, cells[1..], goal) }
}

// Counting the stops that are reached before a step finds the leg that the step is on.
pub proof fn each_step_is_on_its_leg(arrivals: [Int], step: Int) {
  require every i in 1..arrivals.size { arrivals[i - 1] <= arrivals[i] }

  spec passed = arrivals.count(arrival => arrival < step)
  claim every i in 0..arrivals.size { (arrivals[i] < step) == (i < passed) }

  if arrivals.size > 0 { each_step_is_on_its_leg(arrivals[..arrivals.size - 1], step) }
}
