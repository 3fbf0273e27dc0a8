import ./generated { any_level }
import ./helpers { at, maze, stop_at, stops_on, three_rooms }
import ./plain_stages { built_after, built_at }
import ./plan { Door }

expect find(three_rooms()) == Route {}

test "the route goes round by the door, even a closed one" {
  var level = Plan { ..three_rooms(), stops: [stop_at(5, 1), stop_at(7, 1), stop_at(9, 1)] }
  level.doors[0].state = :closed
  route = find(level)
  expect route.arrivals == [0, 6, 8]
  expect route.steps.map(step => step.facing.name).join(" ")
    == "south south south east east north north east east"
}

test "the route ends at the last stop that can be reached" {
  var level = Plan {
    ..three_rooms(),
    stops: [stop_at(5, 3), stop_at(7, 3), stop_at(14, 3), stop_at(8, 3)],
  }

  level.doors.truncate(1)
  expect find(level).arrivals == [0, 2] and find(level).steps.size == 3
}

test "the route goes round a locked door, and can leave one but not enter it" {
  doors = [Door { at: at(6, 1), state: :locked }, Door { at: at(6, 3) }]
  level = Plan { ..three_rooms(), doors }
  expect find(Plan { ..level, stops: [stop_at(5, 1), stop_at(7, 1)] }).arrivals == [0, 6]
  out_and_back = find(Plan { ..level, stops: [stop_at(6, 1), stop_at(7, 1), stop_at(6, 1)] })
  expect out_and_back.arrivals == [0, 1] and out_and_back.is_locked_out
}

test "locks aren't blamed if there'd be no way without them" {
  doors = [Door { at: at(6, 3), state: :locked }]
  route = find(Plan { ..three_rooms(), doors, stops: [stop_at(5, 3), stop_at(14, 3)] })
  expect route.arrivals == [0] and not route.is_locked_out
}

test "a route never jumps or enters a wall, and meets its stops in order" (
  seed: u16,
  picks: [u8; 3],
) {
  var level = maze(seed)
  places = level.standing_places()
  level.stops = stops_on(picks.map(pick => places[Int(pick) * 31 % places.size]))
  route = find(level)
  for index in 1..route.steps.size {
    step = route.steps[index]
    expect level.can_stand_at(step.at) and route.steps[index - 1].at.next(step.facing) == step.at
  }

  for stop, index in route.arrivals { expect route.steps[index].at == level.stops[stop].at }
}

// A slow model, which spreads out a step at a time. It shares no code with the route.
fn fewest_steps(level: Plan, from: Cell, to: Cell) -> Int? {
  var edge: List<(Int, Int)> = [(from.x, from.y)], seen = Set.of(edge), count = 0
  while not edge.is_empty() {
    if edge.has((to.x, to.y)) { return count }
    var beyond = List<(Int, Int)>()
    for (x, y) in edge {
      for square in [(x + 1, y), (x - 1, y), (x, y + 1), (x, y - 1)] {
        if seen.has(square) or not can_enter(level, square.0, square.1) { continue }
        seen.add(square)
        beyond.push(square)
      }
    }

    edge = beyond
    count += 1
  }

  none
}

fn can_enter(level: Plan, x: Int, y: Int) -> Bool {
  if level.doors.first_where(one => one.at.x == x and one.at.y == y) is some(door) {
    return door.state != :locked
  }

  level.rooms.any(room => {
    room.floor.west <= x <= room.floor.east and room.floor.north <= y <= room.floor.south
  })
}

test "each leg is a shortest walk, and the route ends early only where there's no way on" (
  seed: u16,
) {
  level = any_level(seed)
  var arrivals = List<Int>(), total = 0
  for index, stop in level.stops {
    total += fewest_steps(built_after(level, index), level.stops[max(0, index - 1)].at, stop.at)
      else break
    arrivals.push(total)
  }

  route = find(level)
  expect route.arrivals == arrivals
  unlocked = Plan { ..level, doors: level.doors.map(door => Door { at: door.at }) }
  expect route.is_locked_out
    == (level.stops.get(arrivals.size) is some(next)
      and fewest_steps(unlocked, level.stops[arrivals.size - 1].at, next.at) is not none)
  expect route.steps.size == if arrivals.is_empty() { 0 } else { total + 1 }
  for stop, index in arrivals { expect route.steps[index].at == level.stops[stop].at }
  for index in 1..route.steps.size {
    (last, step) = (route.steps[index - 1].at, route.steps[index])
    expect can_enter(built_at(level, arrivals, index), step.at.x, step.at.y)
    expect (step.at.x - last.x, step.at.y - last.y) == (step.facing.dx, step.facing.dy)
  }
}
