import ./helpers { at, maze, three_rooms }

expect find(three_rooms()) == Route {}

test "the route goes round by the door, even a closed one" {
  var level = Plan { ..three_rooms(), stops: [at(5, 1), at(7, 1), at(9, 1)] }
  level.doors[0].is_open = false
  route = find(level)
  expect route.arrivals == [0, 6, 8]
  expect route.steps.map(step => step.facing.name).join(" ")
    == "south south south east east north north east east"
}

test "the route ends at the last stop that can be reached" {
  var level = Plan { ..three_rooms(), stops: [at(5, 3), at(7, 3), at(14, 3), at(8, 3)] }
  level.doors.truncate(1)
  expect find(level).arrivals == [0, 2] and find(level).steps.size == 3
}

test "a route never jumps or enters a wall, and meets its stops in order" (
  seed: u16,
  picks: [u8; 3],
) {
  var level = maze(seed)
  places = level.standing_places()
  level.stops = picks.map(pick => places[Int(pick) * 31 % places.size])
  route = find(level)
  for index in 1..route.steps.size {
    step = route.steps[index]
    expect level.can_stand_at(step.at) and route.steps[index - 1].at.next(step.facing) == step.at
  }

  for stop, index in route.arrivals { expect route.steps[index].at == level.stops[stop] }
}
