import test_tabs { css, open_tab }
import ./grid_scrolling { Grids }
import ./helpers { Ear, StillGrids, open_from, shown }
import ./speaker { Speaker }

with test_tabs, Speaker = Ear {}, Grids = StillGrids {}

test "the night shows its own opening's perfect score" {
  expect shown(open_tab("/"), ".target") == "A perfect song from STAND scores 72."
  expect shown(open_from("SW", "ING"), ".target") == "A perfect song from SWING scores 51."
}

test "an opening that isn't one of the game's has no perfect score" {
  expect open_from("MOU", "SE").count(css(".target")) == 0
}
