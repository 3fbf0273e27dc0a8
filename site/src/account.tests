import ./generated { any_level }

// What a line says apart from its figures, such as "Clock ahead through door 1, drowned by Fan."
fn without_figures(line: Str) -> Text { "{line.cut(',').0}{line.cut_text(" dB").1 else ""}" }

test "what a passage says is true at each of its steps, and names each sound's doorway" (
  seed: u16,
) {
  found = Survey(any_level(seed))
  level = found.plan
  for run in passages(found) {
    told = hearing_in(found, run).map(without_figures).sorted()
    for step in run.first..=run.last {
      facing = found.route.steps[step].facing
      wanted = found.heard[step].map(one => {
        way = one.bearing?.seen_facing(facing).to_player else "right here"
        var line = "{level.sounds[one.sound].name} {way}"
        for index, door in level.doors {
          if one.doorway != door.at { continue }
          line += " through {if door.is_open { "" } else { "closed " }}door {index + 1}"
        }

        if one.drowned_by is some(louder) { line += ", drowned by {level.sounds[louder].name}" }
        line + "."
      })

      expect told == if wanted.is_empty() { ["Silence."] } else { wanted.sorted() }
      expect warnings_at(found, step) == warnings_at(found, run.first)
    }
  }
}
