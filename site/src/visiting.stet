// Goes to an entry of the text view, and keeps the place that the keys for the next one go on from.
import ./bookmark { Bookmark }
import ./choice
import ./entries { Entry }
import ./hand
import ./level
import ./marks { Mark, Section }
import ./moving
import ./phrases
import ./scene
import ./status

// Several warnings can start on one square, so the cursor alone can't say which comes next.
var place = Bookmark {}

// This is apart from `place`, so that the entries aren't listed again at each visit.
live marked_section = @place.section
live marked_entries = bookmark.identities(scene.checked, level.tags, @marked_section)

task keep_place {
  restart on @marked_entries

  @place.refresh(@marked_entries)
}

pub fn visit(mark: Mark) {
  entry = Entry(scene.shown, mark)

  // Whatever is in hand goes along, and its progress matters more than the entry.
  if hand.held is not none { return moving.go_to(entry.at) }
  match mark {
    :thing(thing) => {
      moving.put_cursor(entry.at)
      choice.note(:went_to(thing))
    }
    :warning(index) =>
      moving.put_cursor(entry.at, step: scene.shown.warnings[index].stretch()?.first)
  }

  @place = Bookmark(scene.checked, level.tags, mark)
  status.say("{entry.title}. {entry.detail}")
}

pub fn visit_next(section: Section) {
  if section == :warnings and not scene.shown.plan.has_route() {
    return status.say("{phrases.nothing_checked} Press T in a room to add a stop.")
  }

  listed = marks.in_section(scene.shown, section)
  if listed.is_empty() { return status.say("There are no {section.name}.") }
  visit(listed[if section == @place.section { @place.next_in(@marked_entries) } else { 0 }])
}
