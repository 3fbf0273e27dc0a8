import ./changes
import ./generated { any_level }
import ./hearing
import ./helpers { at, low, stop_at, straight_walk }
import ./marks { Section }
import ./plain_ducking { ducked_squares }
import ./plain_text { plain_entries }
import ./report
import ./sample

fn lines(level: Plan, section: Section) -> List<Text> {
  found = Survey(level)
  marks.in_section(found, section).map(mark => {
    entry = Entry(found, mark)
    "{entry.title}: {entry.detail}"
  })
}

expect [0, 25, 26, 27, 52].map(letter) == ["A", "Z", "AA", "AB", "BA"]

test "each kind of object is described" {
  var level = straight_walk([low(" ", 6, 50, :humming, role: :clue)])
  level.doors[1].state = :closed
  expect lines(level, :rooms)[1] == "Middle: 5 by 5, from column 7, row 1 to column 11, row 5."
  expect lines(level, :doors)[1] == "Door 2: Closed, between Middle and East, column 12, row 3."
  expect lines(level, :sounds) == [
    "Unnamed sound: A humming clue sound, 50 dB, around 63 Hz. In the doorway between West and Middle, column 6, row 3.",
  ]
  expect lines(level, :stops) == [
    "Stop 1: The start. In West, column 1, row 3.",
    "Stop 2: Reached at step 17. In East, column 17, row 3.",
  ]
}

test "a route that's cut off says so" {
  var level = straight_walk([
    low("Engine", 2, 50, :rumbling, role: :background),
    low("Bell", 16, 50, :chiming, role: :clue),
  ])
  level.doors = []
  expect lines(level, :stops)[1] == "Stop 2: Not reached. In East, column 17, row 3."
  expect lines(level, :warnings) == [
    "A. Silent stretch: Step 1, in West. No landmark reaches here. Add one, or let one carry farther.",
    "B. Missed clue: Bell can't be heard anywhere on the route.",
    "C. No way through: No doors lead from stop 1 to stop 2, so the route ends early.",
  ]
}

test "a room's entry leads to bare floor" {
  level = Plan { ..straight_walk([]), stops: [stop_at(1, 1)] }
  expect Entry(Survey(level), :thing(:room(0))).at == at(2, 1)
}

test "the sample has one of each main fault" {
  expect Survey(sample.clockmakers_house()).warnings
    is [:alike(_, 1, 2), :silence(_), :drowned(_, 6, _)]
}

test "on any level, each entry is that of a slow model, in the text view and the report" (
  seed: u16,
) {
  level = any_level(seed)
  wanted = plain_entries(level)
  expect Section.all.flat_map(section => lines(level, section))
    == wanted.map(((title, detail)) => "{title}: {detail}")

  // The report's entries are the sentences that come before its walkthrough. With no stops, one
  // more takes the warnings' place.
  caution = if level.stops.is_empty() { "Nothing is checked until there's a route.\n" } else { "" }
  listing = report.text_of(Survey(level))
  expect listing.cut_text("\nWalkthrough\n").0
      .lines()
      .filter(line => line.ends_with("."))
      .join("\n")
    == caution + wanted.map(((title, detail)) => "{title}. {detail}").join("\n")
}

test "a faint wind isn't blamed for a silent stretch that no landmark reaches" {
  level = straight_walk([
    low("Clock", 1, 35, :ticking),
    low("Wind", 17, 35, :whooshing, role: :background),
  ])
  expect lines(level, :warnings) == [
    "A. Silent stretch: Steps 7 to 17, in Middle and East. No landmark reaches here. Add one, or let one carry farther.",
  ]
}

// The background's ducking is left in place. The warnings go by the ducked levels, so a landmark
// that's ducked below 30 dB doesn't reach the step, whichever sound ducks it.
test "the background is blamed just when taking it away would shorten the silence" (seed: u16) {
  level = any_level(seed)
  var quiet = level
  for index in reverse 0..level.sounds.size {
    if not level.sounds[index].is_guide() { quiet = changes.apply(quiet, :remove(:sound(index))) }
  }

  (found, hushed) = (Survey(level), Survey(quiet))
  for index, warning in found.warnings {
    :silence(steps) = warning else continue
    var would_help = false
    for step in steps.first..=steps.last {
      is_ducking = ducked_squares(found.level_at(step)).has(found.route.steps[step].at)
      for one in hearing.guides(quiet, hushed.heard[step]) {
        is_spared = not is_ducking or one.is_ducked or quiet.sounds[one.sound].ducks_others
        if is_spared or one.level >= 400 { would_help = true }
      }
    }

    expect Entry(found, :warning(index)).detail.contains("background") == would_help
  }
}
