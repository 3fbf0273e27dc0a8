import math { tau }

test "a bearing is the nearest to the true angle" (from: Cell, to: Cell) {
  if from == to { return }
  eighths = F64(to.x - from.x).atan2(F64(from.y - to.y)) / tau * 8.0
  expect bearing_between(from, to)
    == Bearing.all[eighths.round().to_int_clamped(-4, 4).floor_mod(8)]
}

expect Bearing.north.seen_facing(:east).to_player == "to the left"
expect Bearing.northeast.seen_facing(:south).to_player == "behind left"
expect Bearing.northwest.seen_facing(:west).to_player == "ahead right"
