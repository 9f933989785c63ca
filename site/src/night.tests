// The advice beside Sing at sunrise, and the question that it may ask first.
import test_tabs { BrowserTab, css, open_tab }
import ./grid_scrolling { Grids }
import ./helpers {
  Ear, NoStrays, StillGrids, build, gold_song, lose_a_morning, shown, sing, teach,
  teach_the_first_song,
}
import ./speaker { Speaker }
import ./stray_presses { Clicks }

with test_tabs, Speaker = Ear {}, Grids = StillGrids {}, Clicks = NoStrays {}

fn advice_in(tab: BrowserTab) -> Text { shown(tab, ".finale span") }

test "a perfect song on a morning isn't urged on, though it has lessons left" {
  set_time_limit(120s)
  tab = open_tab("/")
  for _ in 0..2 { lose_a_morning(tab) }
  teach(tab, "B- S- -AG -ALE -ANK -ASH -AT -AY -EAR -EAT -EEP -ELL -ILL -OON -ORE -OT -UM -UNG")
  expect shown(tab, ".score.ours b, .clock small") == "51 2 lessons left"
  expect advice_in(tab) == "This song is perfect, so sing it."
  tab.click("Set -UNG aside")
  expect shown(tab, ".score.ours b") == "48"
  expect advice_in(tab) == "You’re ahead. Sing now, or go on for a higher score."
}

test "a full morning with a clash is told to mend it, and is sung for nothing if it doesn't" {
  set_time_limit(120s)
  tab = open_tab("/")
  teach(tab, gold_song.replace("-UMP", "-ZZ"))
  expect shown(tab, ".score.ours b") == "0"
  expect shown(tab, ".ideas small") == "The song is full The song is full"
  expect advice_in(tab) == "Set calls aside until no pairing is red."

  tab.click("Give up -ZZ")
  expect shown(tab, ".score.ours b") == "68"
    and shown(tab, "form.ending small") == "2 more would fit"
  expect advice_in(tab) == "There’s no time for more lessons."

  tab.click("Bring back -ZZ")
  expect shown(tab, ".score.ours b") == "0"
  tab.click("Sing at sunrise")
  expect shown(tab, "dialog p") == "A song with a silence in it scores nothing."
  for button in ["Sing anyway", "Skip to the end"] { tab.click(button) }
  expect shown(tab, ".full") == "The song was full, at 22 calls, so there was no room for another."
  expect tab.count(css(".hints")) == 0 and not tab.is_visible(build)
}

test "a morning that's behind asks before it's sung, and a practice that's behind doesn't" {
  tab = open_tab("/")
  tab.click("Sing at sunrise")
  expect shown(tab, "dialog p")
    == "You aren’t ahead of the Lars yet, and there’s time for more lessons."
  tab.click("Keep rehearsing")
  teach_the_first_song(tab)
  sing(tab)

  tab.click(build)
  expect advice_in(tab) == "1 more word for a new best."
  tab.click("Set H- aside")
  expect shown(tab, ".score.ours b") == "30" and advice_in(tab) == "7 more words for a new best."
  for button in ["Sing at sunrise", "Skip to the end"] { tab.click(button) }
  expect shown(tab, ".verdict h2") == "30 words in practice"
  expect shown(tab, ".standing") == "No medal 30 out of a perfect 72. Not a new best: yours is 36."
}
