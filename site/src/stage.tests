import test_tabs { css, open_tab, wait }
import ./grid_scrolling { Grids }
import ./helpers { Ear, NoStrays, StillGrids, heard, shown, teach }
import ./stray_presses { Clicks }

test "a new call is sung with each answer, and a failed pairing is a silence"
    with test_tabs, Speaker = Ear {}, Grids = StillGrids {}, Clicks = NoStrays {} {
  tab = open_tab("/")
  teach(tab, "-ING")
  wait(5s)
  expect heard() == "ST- -ING"

  teach(tab, "CL-")
  expect shown(tab, ".bubble") == "CL" and tab.count(css(".gibbon.singing")) == 1
  wait(1s)
  expect shown(tab, ".bubble") == "CL · · ·" and shown(tab, ".sounding s") == "CLAND"
  wait(1300ms)
  expect shown(tab, ".bubble") == "CL ING" and shown(tab, ".sounding") == "CLING"
  wait(5s)
  expect heard() == "ST- -ING CL- CL- -ING" and shown(tab, ".bubble") == ""
}

test "a call that's given up isn't sung any further"
    with test_tabs, Speaker = Ear {}, Grids = StillGrids {}, Clicks = NoStrays {} {
  tab = open_tab("/")
  teach(tab, "B-")
  tab.click("Set B- aside")
  wait(5s)
  expect heard() == "B-" and shown(tab, ".bubble") == ""
}

test "muting lasts through a reload, until it's undone"
    with test_tabs, Speaker = Ear {}, Grids = StillGrids {}, Clicks = NoStrays {} {
  tab = open_tab("/")
  tab.click("Mute")
  tab.reload()
  teach(tab, "B-")
  wait(5s)
  expect heard() == ""
  tab.click("Mute")
  tab.click("Hear -AND")
  wait(5s)
  expect heard() == "ST- -AND B- -AND"
}

test "a real browser's synthesizer takes the whoops" with test_tabs {
  tab = open_tab("/")
  teach(tab, "B-")
  wait(500ms)
  expect shown(tab, ".bubble") == "B AND" and tab.browser_messages() == []
}

test "an ending can be heard even if it fits no beginning"
    with test_tabs, Speaker = Ear {}, Grids = StillGrids {}, Clicks = NoStrays {} {
  tab = open_tab("/")
  tab.click("Mute")
  teach(tab, "-OUND")
  wait(5s)
  tab.click("Mute")
  tab.click("Hear -OUND")
  expect shown(tab, ".bubble") == "OUND" and tab.count(css(".mate .singing")) == 1
  wait(5s)
  expect heard() == "-OUND ST-"
}
