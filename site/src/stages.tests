import ./account
import ./entries { Entry }
import ./generated { any_level }
import ./grid { Column }
import ./helpers { at, fetch_and_return, room, stop_at }
import ./plain_stages { built_at, plainly_heard_along }
import ./plan { StopChange }
import ./report
import ./sample
import ./survey { Survey }
import ./survey_helpers { hears, steps }
import ./warnings { Warning }

fn reached_at(level: Plan) -> List<Int> { Survey(level).route.arrivals.map(step => step + 1) }
fn told(level: Plan, step: Int) -> Text { account.one_step(Survey(level), step - 1) }

fn with_change(take level: Plan, stop: Int, change: StopChange) -> Plan {
  level.stops[stop - 1].changes.push(change)
  level
}

test "fetching the music box and closing its door leaves the way back silent" {
  level = fetch_and_return()
  found = Survey(level)
  expect found.route.steps.size == 117
  var wanted: List<Warning> = [
    :alike(steps(21, 31), 1, 2),
    :silence(steps(34, 36), :out_of_reach),
    :drowned(steps(48, 50), 6, [5]),
    :silence(steps(60, 63), :out_of_reach),
    :silence(steps(82, 84), :out_of_reach),
    :alike(steps(90, 100), 1, 2),
  ]
  expect found.warnings == wanted
  expect Entry(found, :thing(:stop(3))).detail
    == "Reached at step 59. In Vault, column 10, row 16. Then door 5 is closed and Music box is off."
  expect told(level, 59)
    == "Step 59 of 117. Go west in Vault, to stop 4. Music box to the right, 48 dB. Bellows behind through door 5, 32 dB, drowned by Music box. Then door 5 is closed and Music box is off."
  expect told(level, 60) == "Step 60 of 117. Warning D. Turn round and go east in Vault. Silence."
  expect told(level, 64).contains("opening the door") and not told(level, 54).contains("opening")
  expect report.text_of(found)
    .contains(" by Music box.\n  Then door 5 is closed and Music box is off.\nSteps 60 to 63.")

  var unchanging = level
  unchanging.stops[3].changes = []
  wanted[3] = :drowned(steps(68, 70), 6, [5])
  expect Survey(unchanging).warnings == wanted
}

test "a locked door has to be opened by a stop that comes before it" {
  var locked = sample.clockmakers_house()
  locked.doors[3].state = :locked
  expect reached_at(locked) == [1, 30, 40]
  expect Survey(locked).warnings == [
    :alike(steps(21, 31), 1, 2), :silence(steps(34, 36), :out_of_reach), :missed(6, :out_of_reach),
    :no_way(3, true),
  ]
  expect Survey(with_change(locked, 4, :door(3, :open))).warnings == Survey(locked).warnings
  opened = with_change(locked, 3, :door(3, :open))
  expect reached_at(opened) == [1, 30, 40, 59]
  expect Survey(opened).warnings == Survey(sample.clockmakers_house()).warnings
  expect Survey(opened).heard[39].map(one => opened.sounds[one.sound].name) == ["Humming door"]
  expect hears(opened, 41) == "Bellows ahead through door 4, 40 dB. Humming door ahead, 34 dB."
}

// The stops are all in row 1, as door 1 is.
fn two_doors(first: DoorState, columns: List<Column>) -> Plan {
  Plan {
    ..Plan(),
    rooms: [room("West", at(1, 1), at(5, 7)), room("East", at(7, 1), at(11, 7))],
    doors: [Door { at: at(6, 1), state: first }, Door { at: at(6, 7) }],
    sounds: [Sound { ..Sound(:splashing, at(9, 4)), loudness: 56 }],
    stops: columns.map(x => stop_at(x, 1)),
  }
}

test "a stop that opens a shortcut changes the way back, and what's heard on the same square" {
  level = two_doors(:locked, [4, 8, 4])
  expect reached_at(level) == [1, 17, 33]
  opened = with_change(level, 2, :door(0, :open))
  expect reached_at(opened) == [1, 17, 21]
  expect hears(opened, 1) == "Fountain to the right through door 2, 34 dB."
  expect hears(opened, 21) == "Fountain behind through door 1, 45 dB."
}

test "the player steps out of a door that locks round them, and can't step back in" {
  level = with_change(two_doors(:closed, [4, 6, 8, 6]), 2, :door(0, :locked))
  expect reached_at(level) == [1, 3, 5]
  expect Survey(level).warnings.last() == :no_way(3, true)
  expect reached_at(with_change(two_doors(:closed, [4, 6, 6, 8]), 2, :door(0, :locked)))
    == [1, 3, 3, 5]
}

test "the changes of stops on one square are made in the stops' order" {
  locking = with_change(two_doors(:closed, [4, 8, 8, 4]), 2, :door(0, :locked))
  var level = with_change(locking, 3, :door(0, :open))
  expect reached_at(level) == [1, 5, 5, 9]
  expect told(level, 5).ends_with(" Then door 1 is locked. Then door 1 is open.")
  level.stops.swap(1, 2)
  expect reached_at(level) == [1, 5, 5, 21]
}

test "a clue that starts off is missed, unless it's turned on before the last step" {
  var late = sample.clockmakers_house()
  late.sounds[6].is_on = false
  missed: List<Warning> = [
    :alike(steps(21, 31), 1, 2), :silence(steps(34, 36), :out_of_reach), :missed(6, :out_of_reach),
  ]
  expect Survey(late).warnings == missed
  expect Survey(with_change(late, 4, :sound(6, true))).warnings == missed
  expect Survey(with_change(late, 3, :sound(6, true))).warnings
    == Survey(sample.clockmakers_house()).warnings
}

test "a clock that takes over from another is its look-alike for three steps" {
  level = Plan {
    ..Plan(),
    rooms: [room("Hall", at(1, 1), at(11, 3))],
    sounds: [
      Sound(:ticking, at(2, 1)),
      Sound { ..Sound(:ticking, at(10, 1)), name: "Clock 2", is_on: false },
    ],
    stops: [
      stop_at(1, 2),
      stop_at(6, 2, changes: [:sound(0, false), :sound(1, true)]),
      stop_at(11, 2),
    ],
  }

  expect hears(level, 6) == "Clock behind, 44 dB." and hears(level, 7) == "Clock 2 ahead, 45 dB."
  expect Survey(level).warnings == [:alike(steps(7, 9), 0, 1)]
}

test "each step hears just what it would in a level that was built as things are by then" (
  seed: u16,
) {
  found = Survey(any_level(seed))
  expect found.heard == plainly_heard_along(found.plan, found.route)
  for step in 0..found.heard.size {
    (now, built) = (found.level_at(step), built_at(found.plan, found.route.arrivals, step))
    expect now.doors == built.doors and now.sounds == built.sounds
  }
}
