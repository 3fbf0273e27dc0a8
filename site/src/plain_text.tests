// A slow model of the text view. It words each entry afresh from the level, with none of the page's
// phrases. Names mustn't be blank.
import ./grid { Cell }
import ./helpers { with_duckers }
import ./plain_ducking { plainly_ducks }
import ./plan { DoorState, Plan, Stop }
import ./runs { Run }
import ./survey { Survey }
import ./warnings { Warning }

// The title and the details of each entry, in the text view's order.
pub fn plain_entries(level: Plan) -> List<(Text, Text)> {
  (found, unducked) = (Survey(level), Survey(with_duckers(level, [])))
  var lines = List<(Text, Text)>()
  for index, warning in found.warnings {
    (title, detail) = about_warning(found, unducked, warning)
    lines.push(("{letters()[index]}. {title}", detail))
  }

  bands = ["63 Hz", "125 Hz", "250 Hz", "500 Hz", "1 kHz", "2 kHz", "4 kHz", "8 kHz"]
  for sound in level.sounds {
    (low, high) = (bands[sound.pitch.low], bands[sound.pitch.high])
    pitch = if low == high { "around {low}" } else { "{low} to {high}" }
    var kind = "A {sound.character.name} {sound.role.name} sound, {sound.loudness} dB, {pitch}."
    if sound.ducks_others { kind += " Ducks the others." }
    var detail = "{kind} In {ground(level, sound.at)}, {square(sound.at)}."
    if not sound.is_on { detail += " Off at the start." }
    lines.push((sound.name, detail))
  }

  for index, stop in level.stops {
    progress: Text = match found.route.arrivals.get(index) {
      none => "Not reached"
      some(_) if index == 0 => "The start"
      some(step) => "Reached at step {step + 1}"
    }

    detail = "{progress}. In {ground(level, stop.at)}, {square(stop.at)}.{plain_then(level, stop)}"
    lines.push(("Stop {index + 1}", detail))
  }

  for index, door in level.doors {
    state = ["Open", "Closed", "Locked"][Int(door.state)]
    lines.push(("Door {index + 1}", "{state}, between {sides(level, door.at)}, {square(door.at)}."))
  }

  for room in level.rooms {
    cells = room.floor.cells()
    (first, last) = (cells[0], cells[cells.size - 1])
    size = "{cells.count(cell => cell.y == first.y)} by {cells.count(cell => cell.x == first.x)}"
    lines.push((room.name, "{size}, from {square(first)} to {square(last)}."))
  }

  lines
}

// The sentence for a stop's changes with a space before it, or nothing.
pub fn plain_then(level: Plan, stop: Stop) -> Text {
  var parts = List<Text>()
  for door in 0..level.doors.size {
    for state, word in ["open", "closed", "locked"] {
      if stop.changes.has(:door(door, DoorState.all[state])) {
        parts.push("door {door + 1} is {word}")
      }
    }
  }

  for index, sound in level.sounds {
    if stop.changes.has(:sound(index, true)) { parts.push("{sound.name} is on") }
    if stop.changes.has(:sound(index, false)) { parts.push("{sound.name} is off") }
  }

  if parts.is_empty() { "" } else { " Then {in_words(parts)}." }
}

// Names each sound that ducks at any of the steps.
fn ducking_at(found: Survey, steps: [Int]) -> Text {
  var names = List<Text>()
  for index, sound in found.plan.sounds {
    if steps.any(step => plainly_ducks(found.level_at(step), index, found.route.steps[step].at)) {
      names.push(sound.name)
    }
  }

  "Ducking by {in_words(names)}"
}

fn about_warning(found: Survey, unducked: Survey, warning: Warning) -> (Text, Text) {
  sounds = found.plan.sounds
  match warning {
    :silence(steps, _) => {
      mended = List.filled_by(steps.size(), step => steps.first + step).filter(step => {
        unducked.heard[step].any(one => one.drowned_by is none and sounds[one.sound].is_guide())
      })

      roles = unducked.heard[steps.first..=steps.last].flat_map(
        here => here.map(one => sounds[one.sound].role)
      )
      cause: Text = if not mended.is_empty() {
        "{ducking_at(found, mended)} takes the landmarks away here. Add a louder one, or change the ducking."
      } else if not roles.has(:landmark) and not roles.has(:clue) {
        "No landmark reaches here. Add one, or let one carry farther."
      } else {
        "No landmark stands out from the background here. Add one, or turn the background down."
      }

      ("Silent stretch", "{stretch(found, steps)} {cause}")
    }
    :drowned(steps, clue, under) => {
      cause = "{sounds[clue].name} is lost under {in_words(under.map(one => sounds[one].name))}."
      advice = "Try another pitch, or even out their loudness."
      ("Drowned-out clue", "{stretch(found, steps)} {cause} {advice}")
    }
    :alike(steps, one, other) => {
      cause = "{sounds[one].name} and {sounds[other].name} are both {sounds[other].character.name}"
      advice = "Give one another character or pitch."
      ("Look-alike sounds", "{stretch(found, steps)} {cause} at a similar pitch. {advice}")
    }
    :missed(clue, _) => {
      mended = List
        .filled_by(found.heard.size, step => step)
        .filter(step => unducked.heard[step].any(one => one.sound == clue))
      cause = if mended.is_empty() { "" } else { " {ducking_at(found, mended)} takes it away." }
      ("Missed clue", "{sounds[clue].name} can't be heard anywhere on the route.{cause}")
    }
    :no_way(stop, is_locked_out) => {
      leg = "from stop {stop} to stop {stop + 1}"
      cause = if is_locked_out { "Locked doors bar every way {leg}" } else { "No doors lead {leg}" }
      ("No way through", "{cause}, so the route ends early.")
    }
  }
}

fn stretch(found: Survey, steps: Run) -> Text {
  walked = found.route.steps[steps.first..=steps.last].map(step => step.at)
  rooms =
    Set.of(walked.flat_map(cell => found.plan.rooms.filter(room => room.floor.has(cell)))).keys()
  places = if rooms.is_empty() {
    ground(found.plan, walked[0])
  } else {
    in_words(rooms.map(room => room.name))
  }

  if walked.size == 1 { return "Step {steps.first + 1}, in {places}." }
  "Steps {steps.first + 1} to {steps.first + walked.size}, in {places}."
}

fn square(cell: Cell) -> Text { "column {cell.x}, row {cell.y}" }

fn ground(level: Plan, cell: Cell) -> Text {
  room = level.rooms.first_where(one => one.floor.has(cell))
    else return "the doorway between {sides(level, cell)}"
  room.name
}

fn sides(level: Plan, door: Cell) -> Text {
  level.rooms
    .filter(
      room => room.floor.cells().any(cell => (cell.x - door.x).abs() + (cell.y - door.y).abs() == 1)
    )
    .map(room => room.name)
    .join(" and ")
}

fn in_words(names: [Text]) -> Text {
  var words = ""
  for index, name in names {
    if index > 0 {
      words += if index == names.size - 1 { " and " } else { ", " }
    }

    words += name
  }

  words
}

// A to Z, and then AA to ZZ.
fn letters() -> List<Text> {
  alphabet = "A B C D E F G H I J K L M N O P Q R S T U V W X Y Z".split(' ').map(one => Text(one))
  alphabet + alphabet.flat_map(first => alphabet.map(second => first + second))
}
