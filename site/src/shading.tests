import ./helpers { at, low, straight_walk, with_duckers }

fn shades_at(cell: Cell, singled_out: Int?) -> List<Shade> {
  level =
    straight_walk([low("Clock", 1, 40, :ticking), low("Fan", 3, 45, :humming, role: :background)])
  patches(Soundscape(level), singled_out)
    .filter(patch => patch.cells.has(cell))
    .map(patch => patch.shade)
}

test "a square takes the color of its landmark, or of the sound that's singled out" {
  expect shades_at(at(3, 3), none) == [Shade { character: :ticking, strength: 4 }]
  expect shades_at(at(11, 3), none).is_empty()
  expect shades_at(at(11, 3), 1) == [Shade { character: :humming, strength: 2 }]
}

test "a square's color goes by the ducked levels" {
  sounds = [low("Clock", 1, 46, :ticking), low("Fan", 3, 38, :humming, role: :background)]
  shaded = patches(Soundscape(with_duckers(straight_walk(sounds), [1])), none)

  // The clock is ducked to 34 dB in column 3, and to 28 dB in column 7. The fan ends in column 9.
  strengths =
    [3, 7, 10].map(x => shaded.first_where(one => one.cells.has(at(x, 3)))?.shade.strength)
  expect strengths == [2, none, 2]
}
