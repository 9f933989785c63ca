import test_tabs { becomes_true, css }
import ./grid_scrolling { Grids }
import ./helpers { Ear, NoStrays, StillGrids, shown, teach }
import ./save_helpers { open_from }
import ./speaker { Speaker }
import ./stray_presses { Clicks }

with test_tabs, Speaker = Ear {}, Grids = StillGrids {}, Clicks = NoStrays {}

test "a word that's spelled twice is one point, before, during and after the concert" {
  tab = open_from("MOU", "SE")
  teach(tab, "MOUS- -E")
  expect shown(tab, ".word") == "MOUSE MOUE MOUSSE MOUSE"
  expect shown(tab, ".score.ours b") == "3" and tab.count(css(".firefly")) == 3

  tab.click("Sing at sunrise")
  tab.click("Sing anyway")
  for (unsung, score) in [(4, "0"), (3, "1"), (2, "2"), (1, "3"), (0, "3")] {
    expect becomes_true(10s, () => tab.count(css(".ours .unsung")) == unsung)
    expect shown(tab, ".score.ours b, .score.ours small") == "{score} words so far"
  }

  tab.click("Skip to the end")
  expect shown(tab, ".score.ours b") == "3" and tab.has_text(css(".verdict p"), "3 words to")
}

test "the first silence wipes out the running score, and no later word brings it back" {
  tab = open_from("ST", "AND")
  teach(tab, "CL- B-")
  tab.click("Sing at sunrise")
  tab.click("Sing anyway")
  for (unsung, score) in [(2, "1"), (1, "0"), (0, "0")] {
    expect becomes_true(10s, () => tab.count(css(".ours .unsung")) == unsung)
    expect shown(tab, ".score.ours b, .score.ours small") == "{score} words so far"
  }
}

test "the clock gives a time of day at every lesson, from 5:00 a.m. until sunrise" {
  tab = open_from("ST", "AND")
  for lessons, letter in "ABCDEFGHIJKLMNOPQRST".bytes {
    expect shown(tab, ".clock b") == "5:{(3 * lessons).zero_pad(2)} a.m."
    teach(tab, "{Char(letter)}-")
  }

  expect shown(tab, ".clock b") == "6:00 a.m."
}
