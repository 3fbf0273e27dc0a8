import test_tabs { open_tab, wait }
import ./page_helpers { keys, said }

with test_tabs

test "listening lasts through a walk and the removal of a sound, until it's turned off" {
  tab = open_tab("/")
  tab.click("Listen")
  expect said(tab) == "Listening at the cursor. Headphones work best."
  keys(tab, "o delete w space")
  wait(2s)
  expect tab.attribute("Listen", "aria-pressed") == "true"
  keys(tab, "l")
  expect said(tab) == "Stopped listening." and tab.is_visible("Pause")
}
