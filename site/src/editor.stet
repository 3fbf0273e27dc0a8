// The cursor, and the level as it's shown.
import ./entries { Entry }
import ./grid { Cell, Heading }
import ./marks { Mark }
import ./narration
import ./level
import ./status
import ./survey { Survey }

pub var cursor = Cell { x: 15, y: 4 }

// Several warnings can start on one square, so the cursor alone can't say which comes next.
var last_visited: Mark? = none

pub live checked = Survey(level.current)
pub live shown = @checked
pub live heard = @shown.soundscape.listen(@cursor)

pub fn focus_plan() { Window.focus("plan") }

pub fn go_to(cell: Cell) {
  @cursor = cell
  status.say(narration.square(@shown.soundscape, cell))
}

pub fn move(heading: Heading) { go_toward(heading, @cursor.next(heading)) }

pub fn skip(heading: Heading) {
  go_toward(heading, @shown.plan.next_difference(@cursor, heading))
}

fn go_toward(heading: Heading, target: Cell?) {
  match target {
    some(cell) => go_to(cell)
    none => status.say("{narration.heading(@cursor)} This is the {heading.name} edge of the plan.")
  }
}

pub fn visit(mark: Mark) {
  entry = Entry(@shown, mark)
  @cursor = entry.at
  @last_visited = mark
  status.say("{entry.title}. {entry.detail}")
}

pub fn visit_next(section: marks.Section) {
  listed = marks.in_section(@shown, section)
  if listed.is_empty() { return status.say("There are no {section.name}.") }
  last = listed.find_where(mark => @last_visited == mark) else -1
  visit(listed[(last + 1) % listed.size])
}

pub fn say_what_is_heard() {
  status.say("{narration.heading(@cursor)} {narration.all_heard(@shown.plan, @heard, none)}")
}
