import test_tabs { css, open_tab }
import ./grid_scrolling { Grids }
import ./helpers { Ear, NoStrays, StillGrids, shown }
import ./save_helpers { open_from }
import ./speaker { Speaker }
import ./stray_presses { Clicks }

with test_tabs, Speaker = Ear {}, Grids = StillGrids {}, Clicks = NoStrays {}

test "the night shows its own opening's perfect score" {
  expect shown(open_tab("/"), ".target")
    == "A perfect song from STAND scores 72. You have no best yet."
}

test "a result from before the songbook is the best for its own opening, and no other" {
  (beginning, ending, target) = each(
    ("ST", "AND", "STAND scores 72. Your best is 9."),
    ("SW", "ING", "SWING scores 51. You have no best yet."),
  )
  expect shown(open_from(beginning, ending, wins: 1), ".target") == "A perfect song from {target}"
}

test "an opening that isn't one of the game's has no perfect score" {
  expect open_from("MOU", "SE").count(css(".target")) == 0
}
