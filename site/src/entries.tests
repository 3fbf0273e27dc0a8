import ./changes
import ./generated { any_level }
import ./hearing
import ./helpers { at, low, stop_at, straight_walk, with_duckers }
import ./marks { Section }
import ./plain_text { plain_entries }
import ./report
import ./sample
import ./survey_helpers { entries_in }

expect [0, 25, 26, 27, 52].map(letter) == ["A", "Z", "AA", "AB", "BA"]

test "each kind of object is described" {
  var level = straight_walk([low(" ", 6, 50, :humming, role: :clue)])
  level.doors[1].state = :closed
  expect entries_in(level, :rooms)[1] == "Middle. 5 by 5, from column 7, row 1 to column 11, row 5."
  expect entries_in(level, :doors)[1]
    == "Door 2. Closed, between Middle and East, column 12, row 3."
  expect entries_in(level, :sounds) == [
    "Unnamed sound. A humming clue sound, 50 dB, around 63 Hz. In the doorway between West and Middle, column 6, row 3.",
  ]
  expect entries_in(level, :stops) == [
    "Stop 1. The start. In West, column 1, row 3.",
    "Stop 2. Reached at step 17. In East, column 17, row 3.",
  ]
}

test "a route that's cut off says so" {
  var level = straight_walk([
    low("Engine", 2, 50, :rumbling, role: :background),
    low("Bell", 16, 50, :chiming, role: :clue),
  ])
  level.doors = []
  expect entries_in(level, :stops)[1] == "Stop 2. Not reached. In East, column 17, row 3."
  expect entries_in(level, :warnings) == [
    "A. Silent stretch. Step 1, in West. No landmark reaches here. Add one, or let one carry farther.",
    "B. Missed clue. Bell can't be heard anywhere on the route.",
    "C. No way through. No doors lead from stop 1 to stop 2, so the route ends early.",
  ]
}

test "a room's entry leads to bare floor" {
  level = Plan { ..straight_walk([]), stops: [stop_at(1, 1)] }
  expect Entry(Survey(level), :thing(:room(0))).at == at(2, 1)
}

test "the sample has one of each main fault" {
  expect Survey(sample.clockmakers_house()).warnings
    is [:alike(_, 1, 2), :silence(_), :drowned(_, 6, _)]
}

test "on any level, each entry is that of a slow model, in the text view and the report" (
  seed: u16,
) {
  level = any_level(seed)
  wanted = plain_entries(level)
  expect Section.all.flat_map(section => entries_in(level, section))
    == wanted.map(((title, detail)) => "{title}. {detail}")

  // The report's entries are the sentences that come before its walkthrough. With no stops, one
  // more takes the warnings' place.
  caution = if level.stops.is_empty() { "Nothing is checked until there's a route.\n" } else { "" }
  listing = report.text_of(Survey(level))
  expect listing.cut_text("\nWalkthrough\n").0
      .lines()
      .filter(line => line.ends_with("."))
      .join("\n")
    == caution + wanted.map(((title, detail)) => "{title}. {detail}").join("\n")
}

test "a faint wind isn't blamed for a silent stretch that no landmark reaches" {
  level = straight_walk([
    low("Clock", 1, 35, :ticking),
    low("Wind", 17, 35, :whooshing, role: :background),
  ])
  expect entries_in(level, :warnings) == [
    "A. Silent stretch. Steps 7 to 17, in Middle and East. No landmark reaches here. Add one, or let one carry farther.",
  ]
}

// Ducking seldom decides a warning in `any_level`, so here a third of the sounds duck, and the rest
// are soft.
fn ducked_level(seed: u16) -> Plan {
  var level = any_level(seed)
  for index, edit sound in level.sounds {
    sound.ducks_others = index % 3 == 0
    sound.loudness = if sound.ducks_others { 50 + index } else { min(sound.loudness, 48) }
    if sound.ducks_others and seed % 4 > 0 { sound.role = :background }
  }

  level
}

test "ducked levels often have each cause of a warning" {
  told = List.filled_by(60, seed => entries_in(ducked_level(u16(seed)), :warnings).join(" "))
  for cause in ["landmarks away", "takes it away", "background here", "reaches here"] {
    expect told.count(text => text.contains(cause)) >= 5
  }
}

test "where ducking decides the warnings, each is that of the slow model" (seed: u16) {
  level = ducked_level(seed)
  told = entries_in(level, :warnings)
  expect told == plain_entries(level)[..told.size].map(((title, detail)) => "{title}. {detail}")
}

fn without_background(take level: Plan) -> Plan {
  for index in reverse 0..level.sounds.size {
    if not level.sounds[index].is_guide() { level = changes.apply(level, :remove(:sound(index))) }
  }

  level
}

// Whether the edited level has less of the fault. It has to have the same route.
fn is_eased(warning: Warning, edited: Survey) -> Bool {
  match warning {
    :silence(steps) => edited.heard[steps.first..=steps.last].any(
      here => not hearing.guides(edited.plan, here).is_empty()
    )
    :missed(_) => not edited.warnings.has(warning)
    else => false
  }
}

test "no landmark is said to reach only where taking the background away wouldn't help" (
  seed: u16,
) {
  level = each(any_level(seed), ducked_level(seed))
  (found, hushed) = (Survey(level), Survey(without_background(level)))
  for index, warning in found.warnings {
    if Entry(found, :warning(index)).detail.contains("No landmark reaches here.") {
      expect not is_eased(warning, hushed)
    }
  }
}

test "ducking is blamed just when ending it would help, and otherwise the background likewise" (
  seed: u16,
) {
  level = each(any_level(seed), ducked_level(seed))
  (found, unducked) = (Survey(level), Survey(with_duckers(level, [])))
  hushed = Survey(without_background(unducked.plan))
  for index, warning in found.warnings {
    detail = Entry(found, :warning(index)).detail
    expect detail.contains("Ducking") == is_eased(warning, unducked)
    if warning is :silence(_) and not detail.contains("Ducking") {
      expect detail.contains("background") == is_eased(warning, hushed)
    }
  }
}

test "it helps to stop just the sounds that a warning names from ducking" (seed: u16) {
  found = Survey(ducked_level(seed))
  for index, warning in found.warnings {
    named = Entry(found, :warning(index)).detail.cut_text("Ducking by ").1 else continue
    var edited = copy found.plan
    for edit sound in edited.sounds {
      if named.replace(",", "").contains("{sound.name} ") { sound.ducks_others = false }
    }

    expect is_eased(warning, Survey(edited))
  }
}
