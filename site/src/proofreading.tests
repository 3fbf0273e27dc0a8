// Reads the text view as a person would, and looks on the drawing for what each entry describes.
import test_tabs { BrowserTab, css }
import ./plain_text { plain_entries }
import ./plan { Plan }

// Each entry describes just one mark, no two describe the same one, and no mark is left over.
pub fn expect_text_matches_drawing(tab: BrowserTab) {
  var described = List<Text>()
  for section in ["warnings", "sounds", "stops", "doors", "rooms"] {
    details = tab.texts(css("#text-{section} .entry small"))
    for index, title in tab.texts(css("#text-{section} .entry strong")) {
      described.push(".mark[data-name='{title}'] {shape_of(section, title, details[index])}")
      if section == "warnings" { expect_stretch(tab, title, details[index]) }
    }
  }

  expect described.filter(shape => tab.count(css(shape)) != 1) == []
  expect Set.of(described).size == described.size and tab.count(css(".mark")) == described.size
}

// The drawing doesn't show a sound's pitch or what a warning is about, so this goes by the level.
pub fn expect_text_matches_level(tab: BrowserTab, level: Plan) {
  wanted = plain_entries(level)
  expect tab.texts(css("[id^=text-] .entry strong")) == wanted.map(entry => entry.0)
  expect tab.texts(css("[id^=text-] .entry small")) == wanted.map(entry => entry.1)
}

fn shape_of(section: Str, title: Str, detail: Str) -> Text {
  words = detail.split(' ').list()
  match section {
    "warnings" => ".{kind_named(title.cut_text(". ").1 else "")} .flag"
    "sounds" => {
      state = if detail.ends_with("Off at the start.") { ".off" } else { ":not(.off)" }
      ".sound.{words[1]}.{words[2]}{state}[transform='{square_in(detail)}']"
    }
    "stops" => ".stop[transform^='{square_in(detail)}']"
    "doors" => ".door{door_state(words[0])}[transform^='{square_in(detail)}']"
    else => {
      [width, depth, west, north, east, south] =
        numbers_in(detail) else panic("a room has a size and two corners")
      expect (east, south) == (west + width - 1, north + depth - 1)
      ".floor[d='M{10 * west} {10 * north}h{10 * width}v{10 * depth}h{-10 * width}z']"
    }
  }
}

table kind_named(title: Str) -> Str {
  "Silent stretch"    => "silence"
  "Drowned-out clue"  => "drowned"
  "Look-alike sounds" => "alike"
  "Missed clue"       => "missed"
  "No way through"    => "no-way"
  else                => "unknown"
}

table door_state(word: Str) -> Str {
  "Open,"   => ".open"
  "Closed," => ".closed"
  "Locked," => ".locked"
  else      => ".unknown"
}

// A warning's flag has its letter, and its line covers the route's steps that the entry gives.
fn expect_stretch(tab: BrowserTab, title: Str, detail: Str) {
  mark = ".mark[data-name='{title}']"
  expect tab.texts(css("{mark} .flag text")) == [title.cut('.').0]
  if not detail.starts_with("Step") {
    expect tab.count(css("{mark} .stretch")) == 0
    return
  }

  steps = numbers_in(detail.cut(',').0)
  covered = drawn_route(tab)[steps[0] - 1..steps[steps.size - 1]]
  expect tab.attribute(css("{mark} .stretch"), "points") == "{covered[0]} {covered.join(" ")}"
}

// The point on the drawing of each of the route's steps.
fn drawn_route(tab: BrowserTab) -> List<Text> {
  start = numbers_in(tab.texts(css("#text-stops .entry small"))[0].cut_text(" Then ").0).reversed()
  var points: List<Text> = ["{10 * start[1] + 5},{10 * start[0] + 5}"]
  for stop in 1..=tab.count(css(".route")) {
    leg = tab.attribute(css(".route[data-from='{stop}']"), "points") else ""
    points += leg.split(' ').map(point => Text(point))[1..]
  }

  points
}

// Details end with a column and a row, apart from a stop's changes.
fn square_in(detail: Str) -> Text {
  backward = numbers_in(detail.cut_text(" Then ").0).reversed()
  "translate({10 * backward[1] + 5} {10 * backward[0] + 5})"
}

fn numbers_in(text: Str) -> List<Int> {
  text.replace(",", "").replace(".", "").split(' ').filter_map(word => word.to_int())
}
