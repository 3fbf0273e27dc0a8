// The text view and the walkthrough as one plain text file.
import ./account
import ./entries { Entry }
import ./marks { Section }
import ./phrases
import ./survey { Survey }

pub fn text_of(survey: Survey) -> Text {
  var lines: List<Text> = [phrases.level_name(survey.plan)]
  for section in Section.all {
    listed = marks.in_section(survey, section).map(mark => Entry(survey, mark))
    lines.push("\n{section.title} ({listed.size})")
    if section == :warnings and not survey.plan.has_route() { lines.push(phrases.nothing_checked) }
    lines += listed.map(entry => "{entry.title}. {entry.detail}")
  }

  lines.push("\nWalkthrough")
  for run in account.passages(survey) {
    lines.push("{phrases.steps(run)}. {account.movement(survey, run)}")
    told = account.hearing_in(survey, run) + account.changes_after(survey, run)
    lines += told.map(line => "  {line}")
  }

  lines.join("\n") + "\n"
}
