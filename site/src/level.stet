// The level that's being worked on, which is saved in the browser, and its history.
import json
import storage
import extra/undo
import ./plan { Plan, is_valid }
import ./roster { Roster }
import ./sample

// `deed` describes the change that led to this version.
data Version { roster: Roster, deed: Text }

var history = undo.History<Version>.new(max_steps: 200)
var last_deed = ""

// The field that made the last change, if it may add to that change.
var open_field: Text? = none

live saved = storage.slot(
  "level",
  sample.clockmakers_house(),
  from_text: read,
  on.outside_change: forget_history(),
)

pub live current = @saved.value
pub live is_unreadable = @saved.is_unreadable
pub live can_undo = @history.can_undo()
pub live can_redo = @history.can_redo()

// This is behind the saved level only until another tab's change has been heard of.
var known = Roster(@current)
pub live tags = if @known.plan == @current { @known } else { @known.recognized(@current) }

fn read(text: Str) -> Plan? {
  claim if result is some(level) { is_valid(level) }

  found = try json.try_decode<Plan>(text)
  if found.flaw() is none { found } else { none }
}

// Otherwise Undo would erase another tab's work.
fn forget_history() {
  @history.clear()
  @known = @tags
  @open_field = none
}

// Changes in a row from one `field`, such as the letters of a name, are undone together.
pub fn change_to(next: Roster, deed: Str, field: Text? = none) {
  // The proofs about sound and the route are for valid levels, so no caller may pass another.
  proved require is_valid(next.plan)

  // Two stops that are just alike can change places, and leave the plan as it was.
  last = Version { roster: @tags, deed: @last_deed }
  @known = next
  if next.plan == @current { return }
  if field is none or field != @open_field { @history.record(last) }

  @open_field = field
  @last_deed = deed
  @saved.set(next.plan)
}

// Returns the deed that was undone.
pub fn step_back() -> Text? {
  var version = Version { roster: @tags, deed: @last_deed }
  undone = copy @last_deed
  if not @history.undo(edit version) { return none }
  restore(version)
  undone
}

// Returns the deed that was done again.
pub fn step_forward() -> Text? {
  var version = Version { roster: @tags, deed: @last_deed }
  if not @history.redo(edit version) { return none }
  restore(version)
  version.deed
}

fn restore(version: Version) {
  @open_field = none
  @last_deed = version.deed
  @known = @tags.restored(version.roster)
  @saved.set(version.roster.plan)
}
