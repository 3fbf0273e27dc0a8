import test_tabs { css, open_tab }
import ./page_helpers { keys, said }

with test_tabs

test "each button does what the key on it does" {
  (label, name) = each(
    ("Room", "r"),
    ("Door", "d"),
    ("Route stop", "t"),
    ("Grab", "g"),
    ("Resize", "s"),
    ("Remove", "delete"),
  )
  (clicked, typed) = (open_tab("/"), open_tab("/", browser: "other"))
  expect clicked.attribute(label, "aria-keyshortcuts")?.lower_ascii() == name
  clicked.click(label)
  keys(typed, name)
  expect said(clicked) == said(typed) and clicked.is_focused(css("#plan"))
}

test "the menu and the palette place sounds, and leave the keys working" {
  tab = open_tab("/")
  tab.click("Sound")
  tab.click("Bird, chirping")
  expect said(tab).starts_with("Added Bird in Hall.")
  keys(tab, "up ctrl+k")
  tab.type(css("dialog input"), "engine")
  keys(tab, "enter")
  expect said(tab).starts_with("Added Engine in Hall.") and tab.is_focused(css("#plan"))
}
