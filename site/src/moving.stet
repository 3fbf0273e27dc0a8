// Moves the cursor, and says where it has got to. Every move comes through here, so that the choice
// hears of it.
import ./choice
import ./cursor
import ./grid { Cell, Heading }
import ./hand
import ./level
import ./narration
import ./scene
import ./status

// Says nothing. `step` is the step of the route that the square is, if it's come to as one.
pub fn put_cursor(cell: Cell, step: Int? = none) {
  choice.note(:leaving)
  cursor.put(cell, step: step)
}

pub fn go_to(cell: Cell) {
  put_cursor(cell)
  describe_square()
}

pub fn press_on(cell: Cell) {
  choice.note(:pressing(cell))
  cursor.put(cell)
  describe_square()
}

fn describe_square() {
  status.say(match hand.held {
    some(begun) => "{narration.heading(cursor.at)} {begun.progress(level.current, cursor.at)}"
    none => narration.square(scene.shown.soundscape, cursor.at)
  })
}

pub fn move(heading: Heading) { go_toward(heading, cursor.at.next(heading)) }

pub fn skip(heading: Heading) {
  go_toward(heading, level.current.next_difference(cursor.at, heading))
}

fn go_toward(heading: Heading, target: Cell?) {
  match target {
    some(cell) => go_to(cell)
    none =>
      status.say("{narration.heading(cursor.at)} This is the {heading.name} edge of the plan.")
  }
}

pub fn say_what_is_heard() {
  sounds = narration.all_heard(scene.soundscape.plan, scene.heard, none)
  status.say("{narration.heading(cursor.at)} {sounds}")
}
