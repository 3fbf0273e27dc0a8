import ./helpers { at, low, straight_walk }

fn shades_at(cell: Cell, singled_out: Int?) -> List<Shade> {
  level =
    straight_walk([low("Clock", 1, 40, :ticking), low("Fan", 3, 45, :humming, role: :background)])
  patches(Soundscape(level), singled_out)
    .filter(patch => patch.cells.has(cell))
    .map(patch => patch.shade)
}

test "a square takes the color of its landmark, or of the sound that's singled out" {
  expect shades_at(at(3, 3), none) == [Shade { character: :ticking, strength: 4 }]
  expect shades_at(at(11, 3), none).is_empty()
  expect shades_at(at(11, 3), 1) == [Shade { character: :humming, strength: 2 }]
}
