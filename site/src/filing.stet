// Starting over, and taking a level to and from files.
import browser
import json
import storage
import ./hand
import ./level
import ./phrases
import ./plan { Plan, is_valid }
import ./report
import ./sample
import ./scene
import ./shelf { Shelf }
import ./status

// A level that's at every limit takes about 110 KB, if each stop changes everything.
const largest_file = 200_000

// Undo's history ends at a reload, so a level that's replaced is saved here too.
live set_aside = storage.slot("replaced", Shelf {})
pub live replaced = @set_aside.value.levels

pub fn start_empty() { switch_to(Plan(), "Started an empty level.") }

pub fn load_sample() {
  switch_to(sample.clockmakers_house(), "Loaded the sample level.")
}

fn switch_to(next: Plan, deed: Str) {
  proved require is_valid(next)

  hand.let_go()
  last = copy level.current
  if next == last { return status.say("{deed} Nothing changed.") }
  @set_aside.change(it => it.keep(last))
  level.change_to(level.tags.replaced(next), deed)
  caution = if @set_aside.has_failed { " It couldn't be kept, so a reload loses it." } else { "" }
  status.say("{deed} Undo brings back the last one.{caution}")
}

pub fn download_level() { download(json.pretty(json.encode(level.current)), "json") }
pub fn download_report() { download(report.text_of(scene.checked), "txt") }

fn download(text: Str, extension: Str) {
  name = "{phrases.level_name(level.current)}.{extension}"
  Files.download(File([text], name))
  status.say("Downloaded {name}.")
}

// Returns the reason if the file is refused.
pub fn open_file(file: File) -> Text? {
  if Files.size(file) > largest_file { return "That file is too large to be a level." }
  text = await Files.read_text(file) else return "That file isn't text."
  found = json.try_decode<Plan>(text) else return "That file isn't a level from this page."
  try_opening(found)
}

// Returns the reason if the level is refused.
pub fn try_opening(found: Plan) -> Text? {
  if found.flaw() is some(flaw) { return "That level breaks a rule. {flaw.message}" }
  switch_to(found, "Opened {phrases.level_name(found)}.")
  none
}
