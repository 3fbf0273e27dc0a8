// The route where stops share a square. choice.tests has which of them the commands take.
import test_tabs { css, open_tab }
import ./helpers { stop_at, straight_walk }
import ./page_helpers { go_to_stop, keys, open_level, said, saved_level }
import ./plan { Plan }
import ./proofreading { expect_text_matches_drawing }

with test_tabs

test "the route can come back to its start, and N and P go on from the stop that was gone to" {
  tab = open_tab("/")
  keys(tab, "shift+t t")
  expect said(tab) == "Added stop 5 at column 3, row 9. 6 warnings, up from 3."
  expect_text_matches_drawing(tab)
  go_to_stop(tab, 5)
  keys(tab, "p")
  expect said(tab).starts_with("Step 116 of 117.")
  go_to_stop(tab, 1)
  keys(tab, "n")
  expect said(tab).starts_with("Step 2 of 117.")
  keys(tab, "shift+t n")
  expect said(tab).starts_with("Step 31 of 117.")
}

test "N goes on from a stop's own step, though the route crossed its square before" {
  tab = open_level(Plan {
    ..straight_walk([]),
    stops: [stop_at(13, 4), stop_at(17, 4), stop_at(14, 4), stop_at(14, 5)],
  })

  keys(tab, "{each("shift+t shift+t shift+t", "left")} n")
  expect said(tab).starts_with("Step 9 of 9.")
}

test "stops in a row on one square are reached at one step, which names them all" {
  stops = [stop_at(1, 3), stop_at(1, 3), stop_at(2, 3), stop_at(2, 3), stop_at(2, 3)]
  tab = open_level(Plan { ..straight_walk([]), stops })
  expect tab.texts(css("#text-stops small")).map(detail => Text(detail.cut('.').0))[1..] == [
    "The start", "Reached at step 1", "Reached at step 2", "Reached at step 2", "Reached at step 2",
  ]
  keys(tab, "n")
  expect said(tab)
    == "Step 1 of 2. Warning A. Start in West, facing east, at stops 1 and 2. Silence."
  keys(tab, "n")
  expect said(tab) == "Step 2 of 2. Warning A. Go east in West, to stops 3, 4 and 5. Silence."
}

test "either of two stops on a square can be put in another place in the order" {
  tab = open_level(Plan {
    ..straight_walk([]),
    stops: [stop_at(1, 3), stop_at(5, 3), stop_at(1, 3)],
  })

  tab.focus("Move stop 3 at column 1, row 3")
  keys(tab, "space up space")
  expect saved_level(tab).stops == [stop_at(1, 3), stop_at(1, 3), stop_at(5, 3)]
  expect tab.is_focused("Move stop 2 at column 1, row 3")
}

test "two stops on a square are swapped in the text view, and each keeps its own changes" {
  locking = stop_at(8, 3, changes: [:door(0, :locked)])
  opening = stop_at(8, 3, changes: [:door(0, :open)])
  tab = open_level(Plan {
    ..straight_walk([]),
    stops: [stop_at(4, 3), locking, opening, stop_at(4, 3)],
  })

  tab.focus("Move stop 2 at column 8, row 3")
  keys(tab, "space down space")
  expect saved_level(tab).stops[1..3] == [opening, locking]
  expect tab.is_focused("Move stop 3 at column 8, row 3")
  expect tab.texts(css("#text-stops small")).last() == "Not reached. In West, column 4, row 3."
}
