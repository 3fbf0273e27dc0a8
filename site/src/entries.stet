// What the text view says about each object and warning.
import ./causes { Cause }
import ./grid { Cell }
import ./marks { Mark }
import ./phrases { listed, place, position, sound_name }
import ./plan { Door, Plan, Room, Thing }
import ./runs { Run }
import ./sound { Sound }
import ./survey { Survey }
import ./warnings { Warning }

part entry_rules

// `at` is where the cursor goes when the entry is chosen.
pub data Entry { title: Text, detail: Text, at: Cell }

pub fn Entry.new(survey: Survey, mark: Mark) -> Entry {
  claim is_entry_for(survey, mark, result)

  match mark {
    :thing(thing) => Entry {
      title: phrases.name_of(survey.plan, thing),
      detail: thing_detail(survey, thing),
      at: square_of(survey.plan, thing),
    }
    :warning(index) => {
      warning = survey.warnings[index]
      (title, detail) = warning_words(survey, warning)
      Entry { title: "{letter(index)}. {title}", detail, at: start_of(survey, warning) }
    }
  }
}

// Warnings have letters, so that they aren't mistaken for the numbered stops. AA comes after Z.
pub fn letter(index: Int) -> Text {
  last = "{Char(u8(65 + index % 26))}"
  if index < 26 { last } else { letter(index / 26 - 1) + last }
}

fn square_of(plan: Plan, thing: Thing) -> Cell {
  match thing {
    :door(index) => plan.doors[index].at
    :sound(index) => plan.sounds[index].at
    :stop(index) => plan.stops[index].at
    :room(index) => {
      // On bare floor, the next command is about the room itself.
      floor = plan.rooms[index].floor
      floor.cells().first_where(cell => plan.things_at(cell).size == 1) else floor.northwest()
    }
  }
}

fn thing_detail(survey: Survey, thing: Thing) -> Text {
  plan = survey.plan
  match thing {
    :room(index) => {
      floor = plan.rooms[index].floor
      "{phrases.size_of(floor)}, from {position(floor.northwest())} to {position(floor.southeast())}."
    }
    :door(index) => {
      door = plan.doors[index]
      "{door.state.title}, between {phrases.rooms_at(plan, door.at)}, {position(door.at)}."
    }
    :sound(index) => {
      sound = plan.sounds[index]
      start = if sound.is_on { "" } else { " Off at the start." }
      ducking = if sound.ducks_others { " Ducks the others." } else { "" }
      "A {phrases.nature(sound)}.{ducking} {whereabouts(plan, sound.at)}{start}"
    }
    :stop(index) => {
      then = phrases.changes_at(plan, index).map(sentence => " {sentence}") else ""
      "{progress(survey, index)}. {whereabouts(plan, plan.stops[index].at)}{then}"
    }
  }
}

fn whereabouts(plan: Plan, cell: Cell) -> Text { "In {place(plan, cell)}, {position(cell)}." }

fn progress(survey: Survey, stop: Int) -> Text {
  step = survey.route.arrivals.get(stop) else return "Not reached"
  if stop == 0 { "The start" } else { "Reached at step {step + 1}" }
}

// The square that a warning leads to, where its flag is drawn.
pub fn start_of(survey: Survey, warning: Warning) -> Cell {
  match warning {
    :silence(steps, _) | :drowned(steps, _, _) | :alike(steps, _, _) =>
      survey.route.steps[steps.first].at
    :missed(clue, _) => survey.plan.sounds[clue].at
    :no_way(stop, _) => survey.plan.stops[stop].at
  }
}

// The title and the details.
fn warning_words(survey: Survey, warning: Warning) -> (Text, Text) {
  plan = survey.plan
  match warning {
    :silence(steps, blamed) => along(survey, steps, "Silent stretch", silence_cause(plan, blamed))
    :drowned(steps, clue, under) => {
      louder = listed(under.map(sound => sound_name(plan, sound)))
      cause = "{sound_name(plan, clue)} is lost under {louder}."
      along(
        survey,
        steps,
        "Drowned-out clue",
        "{cause} Try another pitch, or even out their loudness.",
      )
    }
    :alike(steps, one, other) => {
      pair = "{sound_name(plan, one)} and {sound_name(plan, other)}"
      cause = "{pair} are both {plan.sounds[one].character.name} at a similar pitch."
      along(survey, steps, "Look-alike sounds", "{cause} Give one another character or pitch.")
    }
    :missed(clue, blamed) => {
      cause = if blamed is :ducking(by) { " {ducking_by(plan, by)} takes it away." } else { "" }
      ("Missed clue", "{sound_name(plan, clue)} can't be heard anywhere on the route.{cause}")
    }
    :no_way(stop, is_locked_out) => {
      cause = if is_locked_out { "Locked doors bar every way" } else { "No doors lead" }
      ("No way through", "{cause} from stop {stop} to stop {stop + 1}, so the route ends early.")
    }
  }
}

fn along(survey: Survey, run: Run, title: Str, cause: Str) -> (Text, Text) {
  steps = survey.route.steps[run.first..=run.last]
  var rooms = List<Text>()
  for room in Set.of(steps.filter_map(step => survey.plan.room_at(step.at))) {
    rooms.push(phrases.name_of(survey.plan, :room(room)))
  }

  places = if rooms.is_empty() { place(survey.plan, steps[0].at) } else { listed(rooms) }
  (title, "{phrases.steps(run)}, in {places}. {cause}")
}

fn silence_cause(plan: Plan, blamed: Cause) -> Text {
  match blamed {
    :out_of_reach => "No landmark reaches here. Add one, or let one carry farther."
    :background =>
      "No landmark stands out from the background here. Add one, or turn the background down."
    :ducking(by) => "{ducking_by(plan, by)} takes the landmarks away here. Add a louder one, or change the ducking."
  }
}

fn ducking_by(plan: Plan, sounds: [Int]) -> Text {
  "Ducking by {listed(sounds.map(sound => sound_name(plan, sound)))}"
}
