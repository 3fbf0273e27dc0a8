import random
import test_tabs { css, open_tab }
import ./helpers { at, room, stop_at, with_duckers }
import ./page_helpers {
  choose_in_file_menu, downloaded_level, go_to_stop, keys, open_level, open_level_file, said,
  saved_level,
}
import ./proofreading { expect_text_matches_drawing, expect_text_matches_level }
import ./plan { Door, Plan }
import ./sample
import ./sound { Character, Sound }

with test_tabs

test "whatever keys are pressed, the text view has just what the drawing has" {
  // It proofreads the whole page 15 times.
  set_time_limit(120s)

  presses = "up,down,left,right,shift+up,shift+down,shift+left,shift+right,r,s,g,g,escape,d,t,2,3,8,delete,ctrl+z,ctrl+shift+z,w,o,shift+d,shift+t,n,p,space,+".split(
    ','
  ).list()
  var rng = random.new(each(1..=4))
  tab = open_tab("/")
  for _ in 0..15 {
    for _ in 0..8 { tab.press(presses[rng.below(presses.size)]) }
    expect_text_matches_drawing(tab)

    // During a gesture, the page shows a preview and not the saved level.
    if not tab.is_visible("Finish") { expect_text_matches_level(tab, saved_level(tab)) }
  }
}

test "random clicks, typing and reloads never break the page" {
  // Its 80 steps, with reloads, are all in one run.
  set_time_limit(120s)

  open_tab("/").run_random_steps(80)
}

test "at any width, and with any length of name, no panel or row is too narrow for what it holds" {
  // It measures the page in 18 layouts.
  set_time_limit(120s)

  var house = sample.clockmakers_house()
  ending = each("", "W".repeat(60))
  house.name += ending
  for edit one in house.rooms { one.name += ending }
  for edit one in house.sounds { one.name += ending }
  house.stops[0].changes = [:door(0, :open), :sound(6, true)]
  tab = open_level(house)
  for target in ["Walkthrough", "Text view", "stop"] {
    if target == "stop" { go_to_stop(tab, 1) } else { tab.click(target) }
    for width in [320, 390, 768, 1060, 1280, 1440] {
      tab.resize(width, 800)
      expect ["html", ".panel", ".pages", "li", ".entry"].filter(
        box => tab.overflows_horizontally(css(box))
      ) == []
    }
  }
}

// A level at every limit, whose loud sounds reach everywhere and whose route zigzags across it.
fn fullest() -> Plan {
  var full = Plan()
  for index in 0..24 {
    (x, y) = (1 + index % 8 * 4, 1 + index / 8 * 6)
    full.rooms.push(room("Room {index + 1}", at(x, y), at(x + 2, y + 4)))
    full.sounds.push(Sound { ..Sound(Character.all[index % 8], at(x + 1, y + 1)), loudness: 80 })
    if x > 1 { full.doors.push(Door { at: at(x - 1, y + 2) }) }
    if y > 1 { full.doors.push(Door { at: at(x + 1, y - 1) }) }
    if x == 5 { full.doors.push(Door { at: at(4, y) }) }
  }

  for index in 0..16 {
    full.stops.push(stop_at(1 + index % 2 * 30, 1 + index / 2 * 2))
  }

  full
}

test "a level at every limit can be worked on, and takes no more" {
  tab = open_level(fullest())
  expect tab.count(css(".door")) == 40
  keys(tab, "1")
  expect said(tab).starts_with("A level holds up to")
  keys(tab, "o g down down enter")
  expect said(tab).starts_with("Moved Fountain 2 south.")
}

test "a level at every limit can have all of its sounds but one duck" {
  tab = open_level(with_duckers(fullest(), List.filled_by(23, index => index + 1)))
  keys(tab, "o")
  expect tab.texts(css(".ears li")).filter(row => row.contains("ducked"))
    == ["Fountain 70 dB right here, ducked"]
  tab.click("Ducks the others")
  expect tab.texts(css(".ears li"))[0] == "Fountain 80 dB right here"
}

test "a level whose every stop changes everything can be walked, downloaded and opened again" {
  // It loads 1,024 changes twice, and works out 16 stages each time.
  set_time_limit(120s)

  var full = fullest()
  for number, edit stop in full.stops {
    for door in 0..40 {
      stop.changes.push(:door(door, if (door + number) % 3 == 0 { :open } else { :closed }))
    }

    for sound in 0..24 { stop.changes.push(:sound(sound, (sound + number) % 3 == 0)) }
  }

  tab = open_level(full)
  keys(tab, "shift+t shift+t n")
  expect tab.count(css(".door.open")) == 13 and tab.count(css(".sound.off")) == 16
  file = downloaded_level(tab)
  choose_in_file_menu(tab, "New empty level")
  open_level_file(tab, file)
  expect saved_level(tab) == full
}
