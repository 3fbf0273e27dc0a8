// Starting over, and taking a level to and from files.
import browser
import json
import ./editor
import ./level
import ./phrases
import ./plan { Plan, is_valid }
import ./report
import ./sample
import ./status

// A level that's at every limit takes about 15 KB.
const largest_file = 200_000

pub fn start_empty() { switch_to(Plan(), "Started an empty level.") }

pub fn load_sample() {
  switch_to(sample.clockmakers_house(), "Loaded the sample level.")
}

fn switch_to(next: Plan, deed: Str) {
  proved require is_valid(next)

  hint = if next == level.current { "Nothing changed." } else { "Undo brings back the last one." }
  editor.let_go()
  level.change_to(next, deed)
  status.say("{deed} {hint}")
}

pub fn download_level() { download(json.pretty(json.encode(level.current)), "json") }
pub fn download_report() { download(report.text_of(editor.checked), "txt") }

fn download(text: Str, extension: Str) {
  name = "{phrases.level_name(level.current)}.{extension}"
  Files.download(File([text], name))
  status.say("Downloaded {name}.")
}

// Returns the reason if the file is refused.
pub fn open_file(file: File) -> Text? {
  if Files.size(file) > largest_file { return "That file is too large to be a level." }
  text = await Files.read_text(file) else return "That file isn't text."
  found = json.try_decode<Plan>(text) else return "That file isn't a level from this page."
  if found.flaw() is some(flaw) { return "That level breaks a rule. {flaw.message}" }
  switch_to(found, "Opened {phrases.level_name(found)}.")
  none
}
