import test_tabs { css, open_tab }
import ./page_helpers { keys, said }

with test_tabs

test "each button does what the key on it does" {
  (label, name) = each(
    ("Room", "r"),
    ("Door", "d"),
    ("Route stop", "t"),
    ("Grab", "g"),
    ("Resize", "s"),
    ("Remove", "delete"),
  )
  (clicked, typed) = (open_tab("/"), open_tab("/", browser: "other"))
  expect clicked.attribute(label, "aria-keyshortcuts")?.lower_ascii() == name
  clicked.click(label)
  keys(typed, name)
  expect said(clicked) == said(typed) and clicked.is_focused(css("#plan"))
}

test "the menu and the palette place sounds, and leave the keys working" {
  tab = open_tab("/")
  tab.click("Sound")
  tab.click("Bird, chirping")
  expect said(tab).starts_with("Added Bird in Hall.")
  keys(tab, "up ctrl+k")
  tab.type(css("dialog input"), "engine")
  keys(tab, "enter")
  expect said(tab).starts_with("Added Engine in Hall.") and tab.is_focused(css("#plan"))
}

test "the help says what made out means, and which roles can be look-alikes" {
  tab = open_tab("/")
  keys(tab, "?")
  expect tab.has_text(css(".help"), "made out at a step if it's heard there and isn't drowned")
  expect tab.has_text(css(".help"), "At least one has to be a landmark or a clue")
}

test "the help says that sounds don't add up to drown another" {
  tab = open_tab("/")
  keys(tab, "?")
  expect tab.has_text(css(".help"), "Each is weighed alone, so several sounds don't add up")
}

test "the help explains locks, changes at a stop, and when the drawing shows them" {
  tab = open_tab("/")
  keys(tab, "?")
  for words in [
    "A door starts open, closed or locked",
    "Press Enter on a stop to add, alter or remove its changes",
    "you see and hear the level as it is then",
  ] {
    expect tab.has_text(css(".help"), words)
  }
}

test "keys pressed in the help don't reach the plan" {
  tab = open_tab("/")
  keys(tab, "? delete")
  expect tab.is_visible("How sound travels")
  keys(tab, "escape")
  expect tab.count(css(".floor")) == 6 and tab.is_focused(css("#plan"))
}
