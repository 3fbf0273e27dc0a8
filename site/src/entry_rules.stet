// What an entry has to say, which `Entry.new` is proved to follow. Its title, its details and the
// square that it leads to are all those of one thing.
part of entries

spec fn is_entry_for(survey: Survey, mark: Mark, entry: Entry) -> Bool {
  plan = survey.plan
  match mark {
    :thing(:room(index)) => is_for_room(plan.rooms[index], entry)
    :thing(:door(index)) => is_for_door(plan.doors[index], index + 1, entry)
    :thing(:sound(index)) =>
      entry.title == sound_name(plan, index) and is_for_sound(plan.sounds[index], entry)
    :thing(:stop(index)) => entry.title == "Stop {index + 1}" and is_for_stop(plan, index, entry)
    :warning(index) => entry.title == "{letter(index)}. {title_of(survey.warnings[index])}"
      and is_for_warning(survey, survey.warnings[index], entry)
  }
}

spec fn is_for_room(room: Room, entry: Entry) -> Bool {
  floor = room.floor
  entry.title == phrases.room_name(room)
    and entry.detail.ends_with(
      "from column {floor.west}, row {floor.north} to column {floor.east}, row {floor.south}."
    )
    and floor.has(entry.at)
}

spec fn is_for_door(door: Door, number: Int, entry: Entry) -> Bool {
  entry.title == "Door {number}"
    and entry.detail.starts_with(match door.state {
      :open => "Open"
      :closed => "Closed"
      :locked => "Locked"
    })
    and is_placed_at(door.at, "", entry)
}

spec fn is_for_sound(sound: Sound, entry: Entry) -> Bool {
  kind = "A {sound.character.name} {sound.role.name} sound, {sound.loudness} dB"
  ducking = if sound.ducks_others { " Ducks the others." } else { "" }
  entry.detail.starts_with("{kind}, {phrases.pitch_range(sound.pitch)}.{ducking} In ")
    and is_placed_at(sound.at, if sound.is_on { "" } else { " Off at the start." }, entry)
}

spec fn is_for_stop(plan: Plan, index: Int, entry: Entry) -> Bool {
  match phrases.changes_at(plan, index) {
    none => is_placed_at(plan.stops[index].at, "", entry)
    some(sentence) => is_placed_at(plan.stops[index].at, " {sentence}", entry)
  }
}

// The details end with the square, and then with just `ending`.
spec fn is_placed_at(cell: Cell, ending: Str, entry: Entry) -> Bool {
  entry.at == cell and entry.detail.ends_with("column {cell.x}, row {cell.y}.{ending}")
}

spec fn title_of(warning: Warning) -> Str {
  match warning {
    :silence(_, _) => "Silent stretch"
    :drowned(_, _, _) => "Drowned-out clue"
    :alike(_, _, _) => "Look-alike sounds"
    :missed(_, _) => "Missed clue"
    :no_way(_, _) => "No way through"
  }
}

spec fn is_for_warning(survey: Survey, warning: Warning, entry: Entry) -> Bool {
  plan = survey.plan
  match warning {
    :silence(steps, _) | :drowned(steps, _, _) | :alike(steps, _, _) => {
      entry.at == survey.route.steps[steps.first].at
        and entry.detail.starts_with(
          if steps.first == steps.last {
            "Step {steps.first + 1}, "
          } else {
            "Steps {steps.first + 1} to {steps.last + 1}, "
          }
        )
    }
    :missed(clue, _) =>
      entry.at == plan.sounds[clue].at and entry.detail.starts_with(sound_name(plan, clue))
    :no_way(stop, false) => entry.at == plan.stops[stop].at
      and entry.detail.starts_with("No doors lead from stop {stop} to stop {stop + 1},")
    :no_way(stop, true) => entry.at == plan.stops[stop].at
      and entry.detail.starts_with(
        "Locked doors bar every way from stop {stop} to stop {stop + 1},"
      )
  }
}
