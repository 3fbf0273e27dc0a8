// The commands that change the level at the cursor.
import ./changes { Change }
import ./deeds
import ./editor
import ./level
import ./sound { Loudness, Sound }
import ./status

// Makes the change and describes it, or else says why not.
pub fn make(change: Change, field: Text? = none) {
  before = copy editor.checked
  after = changes.apply(before.plan, change) catch flaw { return status.say(flaw.message) }
  if after == before.plan { return status.say("Nothing changed.") }
  deed = deeds.describe(change, before.plan, after)
  level.change_to(after, deed, field)
  status.say(deed + deeds.warning_news(before.warnings, editor.checked.warnings))
}

pub fn add_or_toggle_door() {
  match level.current.door_at(editor.cursor) {
    some(index) => make(:toggle_door(index))
    none => make(:add_door(editor.cursor))
  }
}

pub fn remove() {
  thing = level.current.things_at(editor.cursor).first()
    else return status.say("There's nothing here to remove.")
  make(:remove(thing))
}

pub fn turn_up(decibels: Int) {
  index =
    level.current.sound_at(editor.cursor) else return status.say("There's no sound on this square.")
  before = level.current.sounds[index]
  loudness = Loudness.of(before.loudness + decibels)
    else return status.say("Loudness goes from {sound.softest} to {sound.loudest} dB.")

  make(:set_sound(index, Sound { ..before, loudness }), field: "loudness {index}")
}

pub fn undo() {
  deed = level.step_back() else return status.say("There's nothing to undo.")
  status.say("Undone: {deed}")
}

pub fn redo() {
  deed = level.step_forward() else return status.say("There's nothing to redo.")
  status.say("Redone: {deed}")
}
