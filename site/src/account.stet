// The step-by-step account of what the player does and hears.
import ./entries
import ./hearing { Heard }
import ./narration
import ./phrases { decibels }
import ./runs { Run }
import ./survey { Survey }

// Splits the route wherever something changes other than loudness.
pub fn passages(survey: Survey) -> List<Run> {
  // The passages follow on from each other, so each step is in just one of them.
  claim (result.last()?.last else -1) == survey.route.steps.size - 1
  claim every i in 0..result.size {
    result[i].first == (if i == 0 { 0 } else { result[i - 1].last + 1 })
      and result[i].first <= result[i].last
  }

  var found = List<Run>(), first = 0
  count = survey.route.steps.size
  for next in 1..=count {
    if next < count and carries_on(survey, next) { continue }
    found.push(Run { first, last: next - 1 })
    first = next
  }

  found
}

fn carries_on(survey: Survey, step: Int) -> Bool {
  (before, now) = (survey.route.steps[step - 1], survey.route.steps[step])
  not survey.route.arrivals.has(step - 1)
    and now.facing == before.facing
    and survey.plan.room_at(now.at) == survey.plan.room_at(before.at)
    and survey.plan.door_at(now.at) == survey.plan.door_at(before.at)
    and without_levels(survey.heard[step]) == without_levels(survey.heard[step - 1])
    and warnings_at(survey, step) == warnings_at(survey, step - 1)
}

fn without_levels(heard: [Heard]) -> List<Heard> {
  heard.map(one => Heard { ..one, level: 0 }).sorted_by(one => one.sound)
}

// The positions of the warnings that cover a step.
pub fn warnings_at(survey: Survey, step: Int) -> List<Int> {
  var found = List<Int>()
  for index, warning in survey.warnings {
    if warning.stretch() is some(run) and run.first <= step <= run.last { found.push(index) }
  }

  found
}

// The run has to lie within one passage, here and in `hearing_in`.
pub fn movement(survey: Survey, run: Run) -> Text {
  step = survey.route.steps[run.first]
  place = phrases.place(survey.plan, step.at)
  reached = survey.route.stops_at(run.last).map(stop => "{stop + 1}")
  stops = "{if reached.size == 1 { "stop" } else { "stops" }} {phrases.listed(reached)}"
  if run.first == 0 {
    company = if reached.size > 1 { ", at {stops}" } else { "" }
    return "Start in {place}, facing {step.facing.name}{company}."
  }

  verb = going(survey.route.steps[run.first - 1].facing.turn_to(step.facing))
  where_to = match survey.plan.door_at(step.at) {
    some(door) if not survey.level_at(run.first).doors[door].is_open() =>
      "into {place}, opening the door"
    some(_) => "into {place}"
    none => "in {place}"
  }

  arrival = if reached.is_empty() { "" } else { ", to {stops}" }
  "{verb} {step.facing.name} {where_to}{arrival}."
}

table going(quarter_turns: Int) -> Str {
  1    => "Turn right and go"
  2    => "Turn round and go"
  3    => "Turn left and go"
  else => "Go"
}

pub fn hearing_in(survey: Survey, run: Run) -> List<Text> {
  if survey.heard[run.first].is_empty() { return ["Silence."] }
  plan = survey.level_at(run.first)
  survey.heard[run.first].map(first => {
    figures = survey.heard[run.first..=run.last]
      .flat_map(here => here.filter(one => one.sound == first.sound))
      .map(one => decibels(one.level))
    way = narration.direction(plan, first, survey.route.steps[run.first].facing)
    level = level_change(figures)
    "{phrases.sound_name(plan, first.sound)} {way}, {level}{narration.interference(plan, first)}."
  })
}

// A sentence for each stop with changes that's reached at the end of the run.
pub fn changes_after(survey: Survey, run: Run) -> List<Text> {
  survey.route.stops_at(run.last).filter_map(stop => phrases.changes_at(survey.plan, stop))
}

fn level_change(figures: [Int]) -> Text {
  turns = turning_points(figures)
  if turns.size == 1 { return "{turns[0]} dB" }
  var words = "{trend(turns[0], turns[1])} from {turns[0]} to {turns[1]}"
  for index in 2..turns.size {
    words += ", then {trend(turns[index - 1], turns[index])} to {turns[index]}"
  }

  "{words} dB"
}

fn trend(from: Int, to: Int) -> Str {
  if to > from { "rising" } else { "fading" }
}

// Keeps the first figure, and the one that each rise or fall ends on.
fn turning_points(figures: [Int]) -> List<Int> {
  var turns = List<Int>()
  for figure in figures {
    if turns.last() == figure { continue }
    if turns is [.., before, last] and (last > before) == (figure > last) { _ = turns.pop() }
    turns.push(figure)
  }

  turns
}

pub fn one_step(survey: Survey, step: Int) -> Text {
  run = Run { first: step, last: step }
  warned = warnings_at(survey, step).map(index => "Warning {entries.letter(index)}.")
  count = "Step {step + 1} of {survey.route.steps.size}."
  told = [movement(survey, run)] + hearing_in(survey, run) + changes_after(survey, run)
  ([count] + warned + told).join(" ")
}
