import ./generated { any_level }
import ./helpers { at, low, stop_at, straight_walk }
import ./marks { Section }
import ./plain_text { plain_entries }
import ./report
import ./sample
import ./survey_helpers { entries_in }

expect [0, 25, 26, 27, 52].map(letter) == ["A", "Z", "AA", "AB", "BA"]

test "each kind of object is described" {
  var level = straight_walk([low(" ", 6, 50, :humming, role: :clue)])
  level.doors[1].state = :closed
  expect entries_in(level, :rooms)[1] == "Middle. 5 by 5, from column 7, row 1 to column 11, row 5."
  expect entries_in(level, :doors)[1]
    == "Door 2. Closed, between Middle and East, column 12, row 3."
  expect entries_in(level, :sounds) == [
    "Unnamed sound. A humming clue sound, 50 dB, around 63 Hz. In the doorway between West and Middle, column 6, row 3.",
  ]
  expect entries_in(level, :stops) == [
    "Stop 1. The start. In West, column 1, row 3.",
    "Stop 2. Reached at step 17. In East, column 17, row 3.",
  ]
}

test "a route that's cut off says so" {
  var level = straight_walk([
    low("Engine", 2, 50, :rumbling, role: :background),
    low("Bell", 16, 50, :chiming, role: :clue),
  ])
  level.doors = []
  expect entries_in(level, :stops)[1] == "Stop 2. Not reached. In East, column 17, row 3."
  expect entries_in(level, :warnings) == [
    "A. Silent stretch. Step 1, in West. No landmark reaches here. Add one, or let one carry farther.",
    "B. Missed clue. Bell can't be heard anywhere on the route.",
    "C. No way through. No doors lead from stop 1 to stop 2, so the route ends early.",
  ]
}

test "a room's entry leads to bare floor" {
  level = Plan { ..straight_walk([]), stops: [stop_at(1, 1)] }
  expect Entry(Survey(level), :thing(:room(0))).at == at(2, 1)
}

test "the sample has one of each main fault" {
  expect Survey(sample.clockmakers_house()).warnings
    is [:alike(_, 1, 2), :silence(_, _), :drowned(_, 6, _)]
}

test "on any level, each entry is that of a slow model, in the text view and the report" (
  seed: u16,
) {
  level = any_level(seed)
  wanted = plain_entries(level)
  expect Section.all.flat_map(section => entries_in(level, section))
    == wanted.map(((title, detail)) => "{title}. {detail}")

  // The report's entries are the sentences that come before its walkthrough. With no stops, one
  // more takes the warnings' place.
  caution = if level.stops.is_empty() { "Nothing is checked until there's a route.\n" } else { "" }
  listing = report.text_of(Survey(level))
  expect listing.cut_text("\nWalkthrough\n").0
      .lines()
      .filter(line => line.ends_with("."))
      .join("\n")
    == caution + wanted.map(((title, detail)) => "{title}. {detail}").join("\n")
}
