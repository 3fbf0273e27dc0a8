// What's worked out for a level, read without a page. Steps count from 1, as they do on the page.
import ./account
import ./entries { Entry }
import ./marks { Section }
import ./plan { Plan }
import ./runs { Run }
import ./survey { Survey }

pub fn steps(first: Int, last: Int) -> Run { Run { first: first - 1, last: last - 1 } }

pub fn hears(level: Plan, step: Int) -> Text {
  account.hearing_in(Survey(level), steps(step, step)).join(" ")
}

// Each entry in a section of the text view, as the page says it.
pub fn entries_in(level: Plan, section: Section) -> List<Text> {
  found = Survey(level)
  marks.in_section(found, section).map(mark => {
    entry = Entry(found, mark)
    "{entry.title}. {entry.detail}"
  })
}
