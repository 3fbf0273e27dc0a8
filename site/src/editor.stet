// The cursor, and the level as it's shown.
import ./bookmark { Bookmark }
import ./changes
import ./choice
import ./cursor
import ./entries { Entry }
import ./gesture { Gesture }
import ./grid { Cell, Heading }
import ./hand
import ./hearing { Soundscape }
import ./level
import ./marks { Mark, Section }
import ./narration
import ./phrases
import ./plan { Plan, Thing }
import ./roster { Tag }
import ./scene
import ./status
import ./survey { Survey }

// Several warnings can start on one square, so the cursor alone can't say which comes next.
var last_visited = Bookmark {}
var last_section = Section.warnings

live neighbors = bookmark.identities(scene.checked, level.tags, @last_section)

task keep_place {
  restart on @neighbors

  @last_visited.refresh(@neighbors)
}

pub fn begin(begun: Gesture, at: Cell) {
  choice.note(:picking_up)
  hand.hold(begun)
  put_cursor(at)
  hint = "Use the arrow keys, then Enter, or Escape to cancel."
  status.say("{narration.heading(at)} {begun.progress(level.current, at)} {hint}")
}

fn put_cursor(cell: Cell, step: Int? = none) {
  choice.note(:leaving)
  cursor.put(cell, step: step)
}

pub fn stand_at(index: Int) { put_cursor(scene.shown.route.steps[index].at, step: index) }

pub fn go_to(cell: Cell) {
  put_cursor(cell)
  describe_square()
}

pub fn press_on(cell: Cell) {
  choice.note(:pressing(cell))
  cursor.put(cell)
  describe_square()
}

fn describe_square() {
  status.say(match hand.held {
    some(begun) => "{narration.heading(cursor.at)} {begun.progress(level.current, cursor.at)}"
    none => narration.square(scene.shown.soundscape, cursor.at)
  })
}

pub fn move(heading: Heading) { go_toward(heading, cursor.at.next(heading)) }

pub fn skip(heading: Heading) {
  go_toward(heading, level.current.next_difference(cursor.at, heading))
}

fn go_toward(heading: Heading, target: Cell?) {
  match target {
    some(cell) => go_to(cell)
    none =>
      status.say("{narration.heading(cursor.at)} This is the {heading.name} edge of the plan.")
  }
}

pub fn visit(mark: Mark) {
  entry = Entry(scene.shown, mark)

  // Whatever is in hand goes along, and its progress matters more than the entry.
  if hand.held is not none { return go_to(entry.at) }
  match mark {
    :thing(thing) => {
      put_cursor(entry.at)
      choice.note(:went_to(thing))
    }
    :warning(index) => put_cursor(entry.at, step: scene.shown.warnings[index].stretch()?.first)
  }

  (section, position) = mark.place()
  @last_section = section
  @last_visited = Bookmark { trail: @neighbors[..=position] }
  status.say("{entry.title}. {entry.detail}")
}

pub fn visit_next(section: Section) {
  if section == :warnings and not scene.shown.plan.has_route() {
    return status.say("{phrases.nothing_checked} Press T in a room to add a stop.")
  }

  listed = marks.in_section(scene.shown, section)
  if listed.is_empty() { return status.say("There are no {section.name}.") }
  visit(listed[if section == @last_section { @last_visited.next_in(@neighbors) } else { 0 }])
}

pub fn say_what_is_heard() {
  status.say(
    "{narration.heading(cursor.at)} {narration.all_heard(scene.soundscape.plan, scene.heard, none)}"
  )
}
