import test_tabs { open_tab }
import ./grid_scrolling { Grids }
import ./helpers { Ear, NoStrays, StillGrids, lose_a_morning, shown, teach }
import ./speaker { Speaker }
import ./stray_presses { Clicks }

with test_tabs, Speaker = Ear {}, Grids = StillGrids {}, Clicks = NoStrays {}

test "a perfect song on a morning isn't urged on, though it has lessons left" {
  set_time_limit(120s)
  tab = open_tab("/")
  for _ in 0..2 { lose_a_morning(tab) }
  teach(tab, "B- S- -AG -ALE -ANK -ASH -AT -AY -EAR -EAT -EEP -ELL -ILL -OON -ORE -OT -UM -UNG")
  expect shown(tab, ".score.ours b, .clock small") == "51 2 lessons left"
  expect shown(tab, ".finale span") == "This song is perfect, so sing it."
  tab.click("Set -UNG aside")
  expect shown(tab, ".score.ours b") == "48"
  expect shown(tab, ".finale span") == "You’re ahead. Sing now, or go on for a higher score."
}
