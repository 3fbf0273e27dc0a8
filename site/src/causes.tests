// What a silent stretch or a missed clue is blamed on, and whether following the advice helps.
import ./changes
import ./entries { Entry }
import ./generated { any_level }
import ./helpers { at, hall_with_radio, low, room, stop_at, straight_walk, with_duckers }
import ./plain_text { plain_entries }
import ./plan { Door }
import ./sample
import ./sound { Sound }
import ./survey { Survey }
import ./survey_helpers { entries_in }
import ./warnings { Warning }

test "a faint wind isn't blamed for a silent stretch that no landmark reaches" {
  level = straight_walk([
    low("Clock", 1, 35, :ticking),
    low("Wind", 17, 35, :whooshing, role: :background),
  ])
  expect entries_in(level, :warnings) == [
    "A. Silent stretch. Steps 7 to 17, in Middle and East. No landmark reaches here. Add one, or let one carry farther.",
  ]
}

test "a radio that ducks a landmark away is blamed" {
  expect entries_in(with_duckers(hall_with_radio(), [1]), :warnings) == [
    "A. Silent stretch. Steps 17 to 21, in Hall. Ducking by Radio takes the landmarks away here. Add a louder one, or change the ducking.",
  ]
}

test "a radio that starts off is blamed from the step after a stop turns it on" {
  var level = with_duckers(hall_with_radio(), [1])
  level.sounds[1].is_on = false
  level.stops.insert(1, stop_at(18, 2, changes: [:sound(1, true)]))
  expect entries_in(level, :warnings) == [
    "A. Silent stretch. Steps 19 to 21, in Hall. Ducking by Radio takes the landmarks away here. Add a louder one, or change the ducking.",
  ]
}

test "a bird that ducks from behind a shut door is named too" {
  var level = hall_with_radio()
  level.rooms.push(room("Closet", at(17, 5), at(21, 7)))
  level.doors.push(Door { at: at(19, 4), state: :closed })
  level.sounds.push(Sound { ..Sound(:chirping, at(19, 5)), loudness: 55, role: :background })
  for (duckers, names) in [(1, "Radio and Bird"), (2, "Bird")] {
    expect entries_in(with_duckers(level, [duckers, 2]), :warnings) == [
      "A. Silent stretch. Steps 17 to 21, in Hall. Ducking by {names} takes the landmarks away here. Add a louder one, or change the ducking.",
    ]
  }
}

test "ducking isn't blamed for a stretch that no landmark would reach anyway" {
  expect entries_in(with_duckers(sample.clockmakers_house(), [1]), :warnings)[1]
    == "B. Silent stretch. Steps 34 to 36, in Passage. No landmark reaches here. Add one, or let one carry farther."
}

fn bell_and_pump() -> Plan {
  bell = Sound { ..Sound(:chiming, at(6, 1)), name: "Bell", loudness: 38, role: :clue }
  pump = Sound { ..Sound(:rumbling, at(6, 3)), name: "Pump", loudness: 45, ducks_others: true }
  Plan {
    ..Plan(),
    rooms: [room("Hall", at(1, 1), at(11, 3))],
    sounds: [bell, pump],
    stops: [stop_at(1, 2), stop_at(11, 2)],
  }
}

test "a clue that's missed because of ducking says so" {
  expect entries_in(bell_and_pump(), :warnings)
    == ["A. Missed clue. Bell can't be heard anywhere on the route. Ducking by Pump takes it away."]
}

test "a landmark that would be drowned without the ducking is blamed on the background" {
  var level = Plan { ..bell_and_pump(), stops: [stop_at(5, 2), stop_at(7, 2)] }
  level.sounds[0].role = :landmark
  level.sounds[1].role = :background
  level.sounds[1].loudness = 70
  expect entries_in(level, :warnings) == [
    "A. Silent stretch. Steps 1 to 3, in Hall. No landmark stands out from the background here. Add one, or turn the background down.",
  ]
}

// Ducking seldom decides a warning in `any_level`, so here a third of the sounds duck, and the rest
// are soft.
fn ducked_level(seed: u16) -> Plan {
  var level = any_level(seed)
  for index, edit sound in level.sounds {
    sound.ducks_others = index % 3 == 0
    sound.loudness = if sound.ducks_others { 50 + index } else { min(sound.loudness, 48) }
    if sound.ducks_others and seed % 4 > 0 { sound.role = :background }
  }

  level
}

test "ducked levels often have each cause of a warning" {
  told = List.filled_by(60, seed => entries_in(ducked_level(u16(seed)), :warnings).join(" "))
  for cause in ["landmarks away", "takes it away", "background here", "reaches here"] {
    expect told.count(text => text.contains(cause)) >= 5
  }
}

test "where ducking decides the warnings, each is that of the slow model" (seed: u16) {
  level = ducked_level(seed)
  told = entries_in(level, :warnings)
  expect told == plain_entries(level)[..told.size].map(((title, detail)) => "{title}. {detail}")
}

fn without_background(take level: Plan) -> Plan {
  for index in reverse 0..level.sounds.size {
    if not level.sounds[index].is_guide() {
      level = changes.apply(level, :remove(:sound(index))).plan
    }
  }

  level
}

// Whether the edited level has less of the fault. It has to have the same route.
fn is_eased(warning: Warning, edited: Survey) -> Bool {
  match warning {
    :silence(steps, _) => edited.heard[steps.first..=steps.last].any(
      here => not hearing.guides(edited.plan, here).is_empty()
    )
    :missed(clue, _) => not edited.warnings.any(other => other is :missed(lost, _) and lost == clue)
    else => false
  }
}

test "no landmark is said to reach only where taking the background away wouldn't help" (
  seed: u16,
) {
  level = each(any_level(seed), ducked_level(seed))
  (found, hushed) = (Survey(level), Survey(without_background(level)))
  for index, warning in found.warnings {
    if Entry(found, :warning(index)).detail.contains("No landmark reaches here.") {
      expect not is_eased(warning, hushed)
    }
  }
}

test "ducking is blamed just when ending it would help, and otherwise the background likewise" (
  seed: u16,
) {
  level = each(any_level(seed), ducked_level(seed))
  (found, unducked) = (Survey(level), Survey(with_duckers(level, [])))
  hushed = Survey(without_background(unducked.plan))
  for index, warning in found.warnings {
    detail = Entry(found, :warning(index)).detail
    expect detail.contains("Ducking") == is_eased(warning, unducked)
    if warning is :silence(_, _) and not detail.contains("Ducking") {
      expect detail.contains("background") == is_eased(warning, hushed)
    }
  }
}

test "it helps to stop just the sounds that a warning names from ducking" (seed: u16) {
  found = Survey(ducked_level(seed))
  for index, warning in found.warnings {
    named = Entry(found, :warning(index)).detail.cut_text("Ducking by ").1 else continue
    var edited = copy found.plan
    for edit sound in edited.sounds {
      if named.replace(",", "").contains("{sound.name} ") { sound.ducks_others = false }
    }

    expect is_eased(warning, Survey(edited))
  }
}
