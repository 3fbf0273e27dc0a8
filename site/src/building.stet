// The commands that change the level at the cursor.
import ./changes { Change }
import ./choice
import ./cursor
import ./deeds
import ./gesture { Gesture }
import ./grid { Cell }
import ./hand
import ./level
import ./moving
import ./narration
import ./scene
import ./sound { Loudness, Sound }
import ./status

// Makes the change and describes it, or else says why not.
pub fn make(change: Change, field: Text? = none) {
  before = copy scene.checked
  outcome = changes.apply(before.plan, change) catch flaw { return status.say(flaw.message) }
  deed = deeds.describe(change, before.plan, outcome)
  told = scene.with_step_news(() => {
    level.change_to(level.tags.edited(outcome), deed, field)
    deed
  })

  if outcome.plan == before.plan { return status.say("Nothing changed.") }
  status.say(told + deeds.warning_news(before, scene.checked))
}

fn begin(begun: Gesture, at: Cell) {
  choice.note(:picking_up)
  hand.hold(begun)
  moving.put_cursor(at)
  hint = "Use the arrow keys, then Enter, or Escape to cancel."
  status.say("{narration.heading(at)} {begun.progress(level.current, at)} {hint}")
}

pub fn begin_room() {
  if not level.current.rooms_touching(cursor.at).is_empty() {
    return status.say("Start a room on open ground, outside the other rooms and their walls.")
  }

  begin(:draw(cursor.at), cursor.at)
}

pub fn grab() {
  thing = choice.subject else return status.say("There's nothing here to move.")
  begin(:carry(thing, cursor.at), cursor.at)
}

pub fn begin_resize() {
  room = level.current.room_at(cursor.at) else return status.say("Go inside a room to resize it.")
  (near, far) = gesture.corners_from(level.current.rooms[room].floor, cursor.at)
  begin(:resize(room, far), near)
}

// A gesture that doesn't fit stays in hand, so that it can be put right.
pub fn finish() {
  begun = hand.held else return
  change = begun.change(cursor.at)
  if scene.preview is not none {
    choice.note(:putting_down)
    hand.let_go()
  }

  make(change)
}

pub fn cancel() {
  if hand.held is not none { status.say("Canceled. Nothing changed.") }
  hand.let_go()
}

pub fn add_or_toggle_door() { make(changes.for_door_key(level.current, cursor.at)) }

pub fn remove() {
  thing = choice.subject else return status.say("There's nothing here to remove.")
  make(:remove(thing))
}

pub fn turn_up(decibels: Int) {
  index =
    level.current.sound_at(cursor.at) else return status.say("There's no sound on this square.")
  before = level.current.sounds[index]
  loudness = Loudness.of(before.loudness + decibels)
    else return status.say("Loudness goes from {sound.softest} to {sound.loudest} dB.")

  make(:set_sound(index, Sound { ..before, loudness }), field: "loudness {index}")
}

pub fn undo() {
  status.say(scene.with_step_news(() => match level.step_back() {
    some(deed) => "Undone: {deed}"
    none => "There's nothing to undo."
  }))
}

pub fn redo() {
  status.say(scene.with_step_news(() => match level.step_forward() {
    some(deed) => "Redone: {deed}"
    none => "There's nothing to redo."
  }))
}
