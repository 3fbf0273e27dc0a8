// Where the keys for the next warning, sound, door, room and stop go after an edit.
import json
import random
import test_tabs { BrowserTab, css, open_tab }
import ./changes { Change }
import ./entries
import ./generated { any_level, find_seed }
import ./page_helpers { go_to_entry, keys, open_level, remove_entry, said }
import ./survey { Survey }

with test_tabs

test "W goes round the warnings" {
  tab = open_tab("/")
  for start in [
    "A. Look-alike sounds. Steps 21 to 31",
    "B. Silent stretch. Steps 34 to 36, in Passage.",
    "C. Drowned-out clue",
    "A.",
  ] {
    keys(tab, "w")
    expect said(tab).starts_with(start)
  }
}

test "once a warning is mended, W goes to the one that followed it" {
  tab = open_tab("/")
  keys(tab, "w up up up left left")
  tab.type("Character", "humming")
  keys(tab, "escape w")
  expect said(tab).starts_with("A. Silent stretch. Steps 34 to 36")
}

test "W goes to a new warning that has taken the mended one's place" {
  tab = open_tab("/")
  keys(tab, "w w 3 w")
  expect said(tab).starts_with("B. Look-alike sounds. Steps 38 to 42")
}

test "once a sound is removed, O goes to the one that followed it" {
  tab = open_tab("/")
  keys(tab, "o delete o")
  expect said(tab).starts_with("Hall clock.")
}

// No two of the sample's things of one kind have the same square, which ends their details.
fn squares(tab: BrowserTab, section: Str) -> List<Text> {
  tab.texts(css("#text-{section} .entry small"))
    .map(detail => Text(detail.cut_text("column").1 else panic("it has one")))
}

test "whatever is removed, each key goes on from its last entry, or the nearest earlier one" {
  (section, key) =
    each(("sounds", "o"), ("doors", "shift+d"), ("rooms", "shift+r"), ("stops", "shift+t"))
  (tab, other) = (open_tab("/"), open_tab("/"))
  before = squares(tab, section)
  var rng = random.new(each(0..6))
  last = rng.below(before.size)
  go_to_entry(tab, section, last + 1)

  // Going to a thing here would be going to another entry, so the other tab removes the rest.
  if rng.below(3) > 0 { keys(tab, "delete") }
  if rng.below(3) == 0 { keys(tab, "ctrl+z") }
  for _ in 0..rng.below(3) {
    remove_entry(other, section, 1 + rng.below(squares(other, section).size))
  }

  after = squares(tab, section)
  passed = after.count(square => before[..=last].has(square))
  keys(tab, key)
  expect said(tab).ends_with(after[passed % after.size])
}

// Each warning's kind, steps and sounds, without its letter, its rooms or the sounds that drown it.
fn faults(tab: BrowserTab) -> List<Text> {
  tab.texts(css("#text-warnings .entry")).map(entry => {
    words = entry.cut_text(". ").1 else panic("a warning has a letter")
    if words.starts_with("Silent") { return Text(words.cut(',').0) }
    if not words.contains("Step") { return Text(words.cut('.').0) }
    cause = words.cut_text(". ").1 else panic("a warning has a cause")
    "{words.cut(',').0} {cause.cut_text(" is lost").0}"
  })
}

test "on any level, W goes on from the nearest warning that an edit has left as it was" {
  start = 500 * each(0..16)
  seed = find_seed(start, one => Survey(one).warnings.size >= 4 and one.sounds.size >= 4)
  var rng = random.new(seed), level = any_level(seed)
  tab = open_level(level)
  for _ in 0..3 {
    before = faults(tab)
    if before.is_empty() { break }
    last = rng.below(before.size)
    go_to_entry(tab, "warnings", last + 1)
    sound = rng.below(level.sounds.size)
    level =
      changes.apply(level, [Change.remove(:sound(sound)), :toggle_sound(sound)][rng.below(2)]).plan
    tab.store(:local, "level", json.encode(level))
    after = faults(tab)
    if after.is_empty() { break }
    nearest = before[..=last].filter_map(fault => after.find(fault)).last() else -1
    keys(tab, "w")
    expect said(tab).starts_with("{entries.letter((nearest + 1) % after.size)}. ")
  }
}

test "the next key goes by the list as it was when the entry went, and not when it was gone to" {
  tab = open_tab("/")
  keys(tab, "shift+t shift+t shift+t")
  tab.focus("Move the stop at column 29, row 16")
  keys(tab, "space up space")
  tab.press_in(css("#plan"), "delete")
  keys(tab, "shift+t")
  expect said(tab).starts_with("Stop 2.") and said(tab).ends_with("column 29, row 6.")
}
