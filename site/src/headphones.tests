// What the page sends to the headphones. test/headphones.py measures what the browser makes of it.
import test_tabs { BrowserTab, css, open_tab }
import ./page_helpers { keys, said, saved_level }

data Setting { gain: F64, pan: F64, cents: Int }

shared type FakeHeadphones { playing: Map<Timbre, Setting> = Map() }

FakeHeadphones is Headphones {
  fn connect(self) -> Bool { true }

  fn play(edit self, timbre: Timbre, gain: F64, pan: F64, cents: Int) {
    @playing[timbre] = Setting { gain, pan, cents }
  }

  fn fade_out(edit self, timbre: Timbre) { expect @playing.swap_remove(timbre) is not none }
}

with test_tabs, Headphones = FakeHeadphones {}

// What's playing, by the name of its sound.
fn sent(tab: BrowserTab) -> Map<Text, Setting> {
  sounds = saved_level(tab).sounds
  var named = Map<Text, Setting>()
  for timbre, setting in Headphones.playing {
    sound = sounds[timbre.sound]
    expect (timbre.character, timbre.pitch) == (sound.character, sound.pitch)
    named[sound.name] = setting
  }

  named
}

fn figures(tab: BrowserTab) -> List<Text> {
  sent(tab)
    .map((name, one) => "{name} {one.gain.to_fixed(3)}, pan {one.pan.to_fixed(2)}, {one.cents}")
    .sorted()
}

test "closing door 1 takes the fountain away, and leaves the clock as it was" {
  tab = open_tab("/")
  expect figures(tab) == []
  keys(tab, "l")
  expect figures(tab) == ["Fountain 0.077, pan -0.89, -100", "Hall clock 0.186, pan 0.95, 0"]
  keys(tab, "shift+d d right right right right up up")
  expect said(tab).starts_with("Column 15, row 4.")
  expect figures(tab) == ["Hall clock 0.186, pan 0.95, 0"]
  keys(tab, "l")
  expect figures(tab) == []
}

test "on the route, the sides turn with the player" {
  tab = open_tab("/")
  keys(tab, "l")
  for _ in 0..16 { keys(tab, "n") }
  expect said(tab)
    == "Step 16 of 59. Go east in Hall. Hall clock ahead left, 44 dB. Fountain behind through door 1, 40 dB."
  expect figures(tab) == ["Fountain 0.105, pan 0.00, -100", "Hall clock 0.158, pan -0.71, 0"]
}

test "a browser that can't play sound says so, and is sent nothing" {
  tab = open_tab("/")
  Headphones.connect.answer_next(false)
  keys(tab, "l right")
  expect tab.attribute("Listen", "aria-pressed") == "false" and figures(tab) == []
  Headphones.connect.answer_next(false)
  keys(tab, "l")
  expect said(tab) == "This browser can't play sound."
}
