import test_tabs { css, open_tab }
import ./page_helpers { keys }

with test_tabs

test "the help says what made out means, and which roles can be look-alikes" {
  tab = open_tab("/")
  keys(tab, "?")
  expect tab.has_text(css(".help"), "made out at a step if it's heard there and isn't drowned")
  expect tab.has_text(css(".help"), "At least one has to be a landmark or a clue")
}

test "the help says that sounds don't add up to drown another" {
  tab = open_tab("/")
  keys(tab, "?")
  expect tab.has_text(css(".help"), "Each is weighed alone, so several sounds don't add up")
}

test "the help explains locks, changes at a stop, and when the drawing shows them" {
  tab = open_tab("/")
  keys(tab, "?")
  for words in [
    "A door starts open, closed or locked",
    "Press Enter on a stop to add, alter or remove its changes",
    "you see and hear the level as it is then",
  ] {
    expect tab.has_text(css(".help"), words)
  }
}

test "the help explains ducking, and what a shut door does to it" {
  tab = open_tab("/")
  keys(tab, "?")
  expect tab.is_visible("How a sound ducks the others")
  expect tab.screen().contains("ducks wherever it would be heard with every door open")
}

test "keys pressed in the help don't reach the plan" {
  tab = open_tab("/")
  keys(tab, "? delete")
  expect tab.is_visible("How sound travels")
  keys(tab, "escape")
  expect tab.count(css(".floor")) == 6 and tab.is_focused(css("#plan"))
}
