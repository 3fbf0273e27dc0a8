import random
import ./helpers { at, stop_at, stops_on }
import ./sound { Sound }

test "however stops and sounds are crowded, every badge is on the drawing and clear of the rest" (
  seed: u16,
) {
  var rng = random.new(seed), level = Plan()
  (side, west, north) = (1 + rng.below(5), [1, 14, 28][rng.below(3)], [1, 7, 14][rng.below(3)])
  cells = List.filled_by(40, _ => at(west + rng.below(side), north + rng.below(side)))
  level.stops = stops_on(cells[..16])
  level.sounds = cells[16..16 + rng.below(25)].map(cell => Sound(:ticking, cell))
  found = places(level)
  expect found.size == 16

  // The radius of a badge is 3.4, and a sound's icon lies within 3.6 of its middle.
  for index, badge in found {
    expect 4 <= badge.x <= 336 and 4 <= badge.y <= 196
    expect found[..index].all(other => gap(badge, other.x, other.y) >= 6.8)
    expect level.sounds.all(one => gap(badge, 10 * one.at.x + 5, 10 * one.at.y + 5) >= 7.0)
  }
}

fn gap(badge: Point, x: Int, y: Int) -> F64 {
  F64((badge.x - x) * (badge.x - x) + (badge.y - y) * (badge.y - y)).sqrt()
}

test "a second stop on a square goes beside the first, and leaves a neighbor its own square" {
  expect places(Plan { ..Plan(), stops: [stop_at(3, 9), stop_at(3, 9)] })[1]
    == Point { x: 42, y: 95 }
  expect places(Plan { ..Plan(), stops: [stop_at(3, 9), stop_at(3, 9), stop_at(4, 9)] })
    == [Point { x: 35, y: 95 }, Point { x: 35, y: 88 }, Point { x: 45, y: 95 }]
}
