import test_tabs { BrowserTab, css, open_tab, wait }
import ./grid_scrolling { Grids }
import ./helpers { Ear, NoStrays, StillGrids, teach }
import ./speaker { Speaker }
import ./stray_presses { Clicks }

with test_tabs, Speaker = Ear {}, Grids = StillGrids {}, Clicks = NoStrays {}

test "a firefly comes for each word, and a clash embarrasses the couple" {
  tab = open_tab("/")
  teach(tab, "B- -ING")
  expect tab.count(css(".firefly")) == 4 and tab.count(css(".gibbon.awkward")) == 0
  teach(tab, "CL-")
  wait(5s)  // They sing it through first.
  expect tab.count(css(".firefly")) == 0 and tab.count(css(".gibbon.awkward")) == 2
}

test "the sky brightens with the lessons, and is full only at sunrise" {
  tab = open_tab("/")
  expect dawn_in(tab) == 0.0
  teach(tab, "B- S- R- -ING -ILL")
  expect dawn_in(tab) == 0.155
  tab.click("Sing at sunrise")
  expect dawn_in(tab) == 1.0
}

fn dawn_in(tab: BrowserTab) -> F64? {
  style = try tab.attribute(css(".scene"), "style")
  style.replace("--dawn:", "").replace(";", "").trim().to_float()
}
