// Keeps the place in one of the text view's sections, as edits add, remove and renumber its
// entries.
import ./marks { Mark, Section }
import ./plan { Thing }
import ./roster { Roster, Tag }
import ./runs { Run }
import ./survey { Survey }

// What makes an entry the same one after an edit. A warning's cause may change, but not its steps.
pub type Identity = thing(Tag) | warning(kind: Text, steps: Run?, about: List<Tag>)

// The survey and the roster have to be of one plan.
pub fn identities(survey: Survey, roster: Roster, section: Section) -> List<Identity> {
  marks.in_section(survey, section).map(mark => identity(survey, roster, mark))
}

fn identity(survey: Survey, roster: Roster, mark: Mark) -> Identity {
  match mark {
    :thing(thing) => :thing(roster.tag(thing))
    :warning(index) => {
      warning = survey.warnings[index]
      about: List<Thing> = match warning {
        :silence(_, _) => []
        :drowned(_, clue, _) | :missed(clue, _) => [:sound(clue)]
        :alike(_, one, other) => [:sound(one), :sound(other)]
        :no_way(stop, _) => [:stop(stop)]
      }

      :warning(warning.kind(), warning.stretch(), about.map(thing => roster.tag(thing)))
    }
  }
}

// `trail` has the section's entries from the top down to the one that was last gone to.
pub data Bookmark { section: Section = :warnings, trail: List<Identity> = [] }

// The survey and the roster have to be of one plan here too.
pub fn Bookmark.new(survey: Survey, roster: Roster, last: Mark) -> Bookmark {
  (section, position) = last.place()
  passed = marks.in_section(survey, section)[..=position]
  Bookmark { section, trail: passed.map(mark => identity(survey, roster, mark)) }
}

// While that entry is there, the trail follows what's above it.
pub fn Bookmark.refresh(edit self, listed: [Identity]) {
  last = @trail.last() else return
  if listed.find(last) is some(index) { @trail = listed[..=index] }
}

// The position that follows the trail's last entry that's still listed, or else the top.
pub fn Bookmark.next_in(self, listed: [Identity]) -> Int {
  require listed.size > 0

  for entry in reverse @trail {
    if listed.find(entry) is some(index) { return (index + 1) % listed.size }
  }

  0
}
