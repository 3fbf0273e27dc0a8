// What's heard and warned of along the route when a sound ducks the others.
import ./account
import ./helpers { at, hall_with_radio, room, stop_at, with_duckers }
import ./plan { Plan }
import ./report
import ./sample
import ./sound { Sound }
import ./survey { Survey }
import ./survey_helpers { hears, steps }

test "a clue that ducks gets through" {
  level = with_duckers(sample.clockmakers_house(), [6])
  found = Survey(level)
  expect found.warnings == [:alike(steps(21, 31), 1, 2), :silence(steps(34, 36), :out_of_reach)]
  expect hears(level, 47) == "Bellows to the right, 47 dB."
  expect hears(level, 48)
    == "Bellows behind right, 37 dB, ducked. Music box ahead through door 5, 31 dB."
  expect hears(level, 54)
    == "Music box ahead, 42 dB. Bellows behind, 31 dB, ducked, drowned by Music box."
  expect hears(level, 55) == "Music box ahead, 43 dB."
  expect account.passages(found).has(steps(48, 51))
  expect report.text_of(found).contains(
    "\nSteps 48 to 51. Go west in Workshop.\n  Bellows behind right, fading from 37 to 34 dB, ducked.\n  Music box ahead through door 5, rising from 31 to 35 dB.\n"
  )
}

test "a music box that's been picked up, or that starts off, ducks nothing" {
  var level = with_duckers(sample.clockmakers_house(), [6])
  level.stops[3].changes = [:sound(6, false)]
  level.stops.push(stop_at(3, 9))
  expect hears(level, 59) == "Music box to the right, 48 dB."
  expect hears(level, 60) == "Bellows ahead through door 5, 33 dB."
  expect hears(level, 70) == "Bellows ahead left, 47 dB."
  level.sounds[6].is_on = false
  expect hears(level, 48) == "Bellows behind right, 47 dB."
}

test "a radio that ducks takes a landmark away" {
  expect Survey(hall_with_radio()).warnings.is_empty()
  level = with_duckers(hall_with_radio(), [1])
  expect Survey(level).warnings == [:silence(steps(17, 21), :ducking([1]))]
  expect hears(level, 13) == "Fountain behind, 45 dB."
  expect hears(level, 14) == "Fountain behind, 33 dB, ducked. Radio ahead, 30 dB."
  expect hears(level, 17) == "Radio ahead left, 33 dB."
}

test "two clues that duck an engine get through, until it's made 10 dB louder" {
  hall = Plan {
    ..Plan(),
    rooms: [room("Hall", at(1, 1), at(11, 3))],
    sounds: [
      Sound { ..Sound(:chiming, at(4, 2)), role: :clue },
      Sound { ..Sound(:chirping, at(9, 2)), role: :clue },
      Sound { ..Sound(:rumbling, at(6, 3)), loudness: 75, role: :background },
    ],
    stops: [stop_at(6, 2)],
  }

  expect Survey(hall).warnings.size == 3
  one = with_duckers(hall, [0])
  expect hears(one, 1)
    == "Engine behind, 64 dB, ducked. Chimes to the left, 49 dB. Bird to the right, 39 dB, ducked, drowned by Engine."
  expect Survey(one).warnings == [:drowned(steps(1, 1), 1, [2])]
  var both = with_duckers(hall, [0, 1])
  expect hears(both, 1)
    == "Engine behind, 64 dB, ducked. Bird to the right, 49 dB. Chimes to the left, 49 dB."
  expect Survey(both).warnings.is_empty()
  both.sounds[2].loudness = 85
  expect hears(both, 1)
    == "Engine behind, 74 dB, ducked. Bird to the right, 49 dB, drowned by Engine. Chimes to the left, 49 dB, drowned by Engine."
  expect Survey(both).warnings == Survey(hall).warnings
}

test "a clock that ducks its look-alike moves their warning" {
  level = with_duckers(sample.clockmakers_house(), [1])
  expect Survey(level).warnings == [
    :alike(steps(24, 33), 1, 2),
    :silence(steps(34, 36), :out_of_reach),
    :drowned(steps(48, 50), 6, [5]),
  ]
  expect hears(level, 22) == "Hall clock behind left, 44 dB."
}
