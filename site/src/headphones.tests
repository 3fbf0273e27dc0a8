// What the page sends to the headphones. test/headphones.py measures what the browser makes of it.
import test_tabs { BrowserTab, css, open_tab }
import ./generated { any_level, find_seed }
import ./helpers { fetch_and_return }
import ./page_helpers { go_to_entry, go_to_stop, keys, open_level, said, saved_level }
import ./plan { Plan }
import ./route

data Setting { gain: F64, pan: F64, cents: Int }

shared type FakeHeadphones { playing: Map<Timbre, Setting> = Map() }

FakeHeadphones is Headphones {
  fn connect(self) -> Bool { true }

  fn play(edit self, timbre: Timbre, gain: F64, pan: F64, cents: Int) {
    @playing[timbre] = Setting { gain, pan, cents }
  }

  fn fade_out(edit self, timbre: Timbre) { expect @playing.swap_remove(timbre) is not none }
}

with test_tabs, Headphones = FakeHeadphones {}

// What's playing, by the name of its sound.
fn sent(tab: BrowserTab) -> Map<Text, Setting> {
  sounds = saved_level(tab).sounds
  var named = Map<Text, Setting>()
  for timbre, setting in Headphones.playing {
    sound = sounds[timbre.sound]
    expect (timbre.character, timbre.pitch) == (sound.character, sound.pitch)
    named[sound.name] = setting
  }

  named
}

fn figures(tab: BrowserTab) -> List<Text> {
  sent(tab)
    .map((name, one) => "{name} {one.gain.to_fixed(3)}, pan {one.pan.to_fixed(2)}, {one.cents}")
    .sorted()
}

test "closing door 1 takes the fountain away, and leaves the clock as it was" {
  tab = open_tab("/")
  expect figures(tab) == []
  keys(tab, "l")
  expect figures(tab) == ["Fountain 0.077, pan -0.89, -100", "Hall clock 0.186, pan 0.95, 0"]
  keys(tab, "shift+d d right right right right up up")
  expect said(tab).starts_with("Column 15, row 4.")
  expect figures(tab) == ["Hall clock 0.186, pan 0.95, 0"]
  keys(tab, "l")
  expect figures(tab) == []
}

test "on the route, the sides turn with the player" {
  tab = open_tab("/")
  keys(tab, "l")
  for _ in 0..16 { keys(tab, "n") }
  expect said(tab)
    == "Step 16 of 59. Go east in Hall. Hall clock ahead left, 44 dB. Fountain behind through door 1, 40 dB."
  expect figures(tab) == ["Fountain 0.105, pan 0.00, -100", "Hall clock 0.158, pan -0.71, 0"]
}

test "a browser that can't play sound says so, and is sent nothing" {
  tab = open_tab("/")
  Headphones.connect.answer_next(false)
  keys(tab, "l right")
  expect tab.attribute("Listen", "aria-pressed") == "false" and figures(tab) == []
  Headphones.connect.answer_next(false)
  keys(tab, "l")
  expect said(tab) == "This browser can't play sound."
}

test "nothing plays once the music box is off and its door is closed, until the route is left" {
  tab = open_level(fetch_and_return())
  keys(tab, "l w w w w p")
  expect said(tab).starts_with("Step 59 of")
    and sent(tab).keys().sorted() == ["Bellows", "Music box"]
  keys(tab, "n")
  expect figures(tab) == []
  keys(tab, "up down")
  expect sent(tab).keys().sorted() == ["Bellows", "Music box"]
}

test "the hall clock is as loud on the way back, though a sound of 90 dB has gone off" {
  var level = fetch_and_return()
  level.sounds[6].loudness = 90
  tab = open_level(level)
  keys(tab, "l")
  var gains = List<F64>()
  for (stop, key, step) in [(1, "n", 16), (5, "p", 102)] {
    go_to_stop(tab, stop)
    for _ in 0..15 { keys(tab, key) }
    expect said(tab).starts_with("Step {step} of 117.")
    gains.push(sent(tab)["Hall clock"].gain)
  }

  // In the sample it's 0.158, so the music box has turned the whole level down.
  expect gains[0] == gains[1] and gains[0] < 0.08
}

test "at step 48, a music box that ducks takes 10 dB off the bellows, and plays as it did" {
  tab = open_tab("/")
  keys(tab, "l w w w")
  before = sent(tab)
  keys(tab, "o o o o o o o")
  tab.click("Ducks the others")
  go_to_stop(tab, 3)
  keys(tab, "n n n n n n n n")
  expect said(tab).starts_with("Step 48 of 59.")
  after = sent(tab)
  expect after["Music box"] == before["Music box"]
  expect Setting { ..after["Bellows"], gain: before["Bellows"].gain } == before["Bellows"]
  expect (20.0 * (after["Bellows"].gain / before["Bellows"].gain).log10()).to_fixed(3) == "-10.000"
}

// It has enough sounds, doors and steps for `tour`.
fn busy_level(number: Int) -> Plan {
  any_level(find_seed(1000 * number, level => {
    level.sounds.size >= 4
      and level.doors.count(door => door.is_open()) >= 4
      and route.find(level).steps.size >= 20
  }))
}

// Goes to four sounds and four doors, and along the route to step 20. At each, the page has just
// said all that's heard.
fn tour(tab: BrowserTab, check: fn()) {
  for section in ["sounds", "doors"] {
    for number in 1..=4 {
      go_to_entry(tab, section, number)
      keys(tab, "h")
      check()
    }
  }

  go_to_stop(tab, 1)
  for step in 2..=20 {
    keys(tab, "n")
    expect said(tab).starts_with("Step {step} of")
    check()
  }
}

fn volumes_on_tour(tab: BrowserTab) -> List<Map<Text, Setting>> {
  var volumes = List<Map<Text, Setting>>()
  tour(tab, () => volumes.push(sent(tab)))
  volumes
}

test "on any level, closing a door turns nothing up in the headphones, and starts nothing" {
  // It tours the level three times.
  set_time_limit(120s)

  level = busy_level(each(0..6))
  tab = open_level(level)
  keys(tab, "l")
  var before = volumes_on_tour(tab)

  // Half of the open doors are closed, and then the rest.
  for half in [0, 1] {
    for index, door in level.doors {
      if not door.is_open() or index % 2 != half { continue }
      go_to_entry(tab, "doors", index + 1)
      keys(tab, "d")
    }

    after = volumes_on_tour(tab)
    for place, playing in after {
      expect playing.all(
        (name, now) => before[place].get(name) is some(was) and now.gain <= was.gain
      )
    }

    before = after
  }

  expect saved_level(tab).doors.all(door => not door.is_open())
}

// The compass is for a listener who's off the route, and so faces north.
fn expect_side(words: Str, setting: Setting) {
  direction = words.replace("right here", "")
  is_left = direction.contains("left") or direction.contains("west")
  is_right = direction.contains("right") or direction.contains("east")

  // The words go by the nearest of eight directions, and this is the sine of 22.5 degrees.
  expect (setting.pan < -0.3826, setting.pan > 0.3826) == (is_left, is_right)
  if words.contains("behind") or words.contains("south") { expect setting.cents == -100 }
  if words.contains("ahead") or words.contains("north") { expect setting.cents == 0 }
}

test "on any level, each sound that the page tells of is played, on the side that it gives" {
  level = busy_level(each(0..10))
  tab = open_level(level)
  keys(tab, "l")
  tour(tab, () => {
    playing = sent(tab)
    for told in [said(tab).split_text(". ").map(one => Text(one)), tab.texts(css(".ears li"))] {
      for sound in level.sounds {
        words = told.first_where(one => one.starts_with("{sound.name} "))
        expect playing.has(sound.name) == (words is not none)
        if words is some(found) and playing.get(sound.name) is some(setting) {
          expect setting.gain > 0.0
          expect_side(found, setting)
        }
      }
    }
  })
}
