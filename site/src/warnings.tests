import ./helpers { low, straight_walk }
import ./sound { Sound }
import ./survey { Survey }

fn warnings_of(sounds: List<Sound>) -> List<Warning> { Survey(straight_walk(sounds)).warnings }
fn columns(first: Int, last: Int) -> Run { Run { first: first - 1, last: last - 1 } }

test "the steps out of a landmark's reach are silent" {
  expect warnings_of([]) == [:silence(columns(1, 17))]
  expect warnings_of([low("Clock", 9, 36, :ticking)])
    == [:silence(columns(1, 4)), :silence(columns(14, 17))]
  expect warnings_of([low("Clock", 9, 40, :ticking)]).is_empty()
}

test "background is nothing to steer by, and nor is a landmark that it drowns" {
  engine = low("Engine", 8, 70, :rumbling, role: :background)
  expect warnings_of([engine, low("Clock", 9, 40, :ticking)]) == [:silence(columns(1, 17))]
}

test "a clue is drowned until the player is near enough to it" {
  // In column 9, the engine is at 50 dB and the bell is at 40 dB.
  sounds = [low("Engine", 1, 60, :rumbling), low("Bell", 17, 50, :chiming, role: :clue)]
  expect warnings_of(sounds) == [:drowned(columns(1, 9), 1, [0])]
}

test "a stop that can't be reached is reported, and so is a clue that's never heard" {
  var level =
    straight_walk([low("Clock", 1, 60, :ticking), low("Bell", 17, 90, :chiming, role: :clue)])
  level.doors.truncate(1)
  expect Survey(level).warnings == [:missed(1), :no_way(1)]
  expect Survey(Plan { ..level, stops: [] }).warnings.is_empty()
}

test "two clocks are look-alikes where both are made out, and for three steps after" {
  // The first carries as far as column 9, and the second from column 8 on.
  first = low("Clock", 1, 40, :ticking)
  expect warnings_of([first, low("Other", 17, 41, :ticking)]) == [:alike(columns(8, 12), 0, 1)]
  expect warnings_of([first, low("Other", 17, 41, :chiming)]).is_empty()
}

test "two clocks are look-alikes when one takes over from the other" {
  sounds = [low("Clock", 1, 40, :ticking), low("Other", 17, 39, :ticking)]
  expect warnings_of(sounds) == [:alike(columns(10, 12), 0, 1)]
  expect warnings_of(sounds.reversed()) == [:alike(columns(10, 12), 0, 1)]
}
