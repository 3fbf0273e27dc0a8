import ./generated { any_level }
import ./helpers { at, room, stop_at, three_rooms }
import ./plain_stages { built_at }
import ./plain_text { plain_then }
import ./plan { Door, Plan }
import ./sound { Sound }

// What a line says apart from its figures, such as "Clock ahead through door 1, drowned by Fan."
fn without_figures(line: Str) -> Text { "{line.cut(',').0}{line.cut_text(" dB").1 else ""}" }

test "what a passage says is true at each of its steps, and names each sound's doorway" (
  seed: u16,
) {
  found = Survey(any_level(seed))
  for run in passages(found) {
    told = hearing_in(found, run).map(without_figures).sorted()
    for step in run.first..=run.last {
      facing = found.route.steps[step].facing
      level = built_at(found.plan, found.route.arrivals, step)
      wanted = found.heard[step].map(one => {
        way = one.bearing?.seen_facing(facing).to_player else "right here"
        var line = "{level.sounds[one.sound].name} {way}"
        for index, door in level.doors {
          if one.doorway != door.at { continue }
          line += " through {["", "closed ", "locked "][Int(door.state)]}door {index + 1}"
        }

        if one.is_ducked { line += ", ducked" }
        if one.drowned_by is some(louder) { line += ", drowned by {level.sounds[louder].name}" }
        line + "."
      })

      expect told == if wanted.is_empty() { ["Silence."] } else { wanted.sorted() }
      expect warnings_at(found, step) == warnings_at(found, run.first)
    }
  }
}

test "a fountain swells and fades as the player passes its doorway" {
  found = Survey(Plan {
    ..Plan(),
    rooms: [room("Hall", at(1, 1), at(20, 9)), room("Yard", at(1, 11), at(20, 14))],
    doors: [Door { at: at(10, 10) }],
    sounds: [Sound { ..Sound(:splashing, at(10, 11)), loudness: 60 }],
    stops: [stop_at(1, 2), stop_at(20, 2)],
  })

  // Level with the door, it's 60 dB, less 1.4 to the door, 2 at it and 11.6 from it.
  expect passages(found)[2] == Run { first: 6, last: 12 }
  expect hearing_in(found, passages(found)[2])
    == ["Fountain to the right through door 1, rising from 43 to 45, then fading to 43 dB."]
}

test "a closed door is told of when it's reached from the open door beside it" {
  doors =
    [1, 2, 3].map(row => Door { at: at(6, row), state: if row < 3 { :open } else { :closed } })
  found = Survey(Plan { ..three_rooms(), doors, stops: [stop_at(6, 1), stop_at(6, 3)] })
  expect passages(found).map(run => movement(found, run)).last()
    == "Go south into the doorway between West and Middle, opening the door, to stop 2."
}

test "a passage's figures rise and fall just as its steps do, and it opens each closed door" (
  seed: u16,
) {
  found = Survey(any_level(seed))
  for run in passages(found) {
    doors = built_at(found.plan, found.route.arrivals, run.last).doors
    closed = doors.filter(door => not door.is_open()).map(door => door.at)
    opened = found.route.steps[max(1, run.first)..run.last + 1].count(step => closed.has(step.at))
    expect opened == Int(movement(found, run).contains("opening the door"))
    lines = hearing_in(found, run)
    for index, one in found.heard[run.first] {
      figures = found.heard[run.first..=run.last]
        .flat_map(here => here.filter(other => other.sound == one.sound))
        .map(other => decibels(other.level))
      words = (lines[index].cut_text(" dB").0.cut(',').1 else "").replace(",", "")
      told = words.split(' ').filter_map(word => word.to_int())
      expect (told.first(), told.last(), told.min(), told.max())
        == (figures.first(), figures.last(), figures.min(), figures.max())
      expect words.split(' ').map(word => Text(word)).filter(word => word.ends_with("ing"))
        == trends(figures)
    }
  }
}

fn trends(figures: [Int]) -> List<Text> {
  var found = List<Text>()
  for index in 1..figures.size {
    way = if figures[index] > figures[index - 1] { "rising" } else { "fading" }
    if figures[index] != figures[index - 1] and found.last() != way { found.push(way) }
  }

  found
}

test "a step ends with the changes of just the stops that it reaches, in their order" (seed: u16) {
  found = Survey(any_level(seed))
  for step in 0..found.route.steps.size {
    var wanted = ""
    for stop, arrival in found.route.arrivals {
      if arrival == step { wanted += plain_then(found.plan, found.plan.stops[stop]) }
    }

    expect (one_step(found, step).cut_text(" Then ").1.map(rest => " Then {rest}") else "")
      == wanted
  }

  for arrival in found.route.arrivals { expect passages(found).any(run => run.last == arrival) }
}
