import test_tabs { css, open_tab, wait }
import ./grid_scrolling { Grids }
import ./helpers {
  Ear, NoStrays, StillGrids, best_of, heard, open_at_a_better_practice, see_the_kept_song, shown,
  sing, teach, teach_the_first_song,
}
import ./save_helpers { open_season, written_result }
import ./speaker { Speaker }
import ./stray_presses { Clicks }

with test_tabs, Speaker = Ear {}, Grids = StillGrids {}, Clicks = NoStrays {}

test "a new songbook has each opening in order, with its perfect score and no best or medal" {
  tab = open_tab("/")
  tab.click("Songbook")
  expect shown(tab, "dialog td:nth-child(-n + 2)")
    == "STAND 72 LIGHT 72 SWING 51 HILL 80 RAIN 72 WAKE 68 SUN 72 CLING 68 RAY 80 SOUND 80 "
      + "STAR 72 PEAK 72 BAND 75 SING 72"
  expect tab.texts(css("dialog td:nth-child(3)")) == List.filled(14, Text("None"))
  expect tab.texts(css("dialog .medal")) == List.filled(14, Text("No medal"))
  expect tab.count(css("dialog td button")) == 0
  expect tab.texts(css("dialog td:last-child"))[..2]
    == ["It’s this morning’s, so sing that first.", "Not yet sung at a sunrise."]
}

test "a save from before the songbook counts by its scores, and its openings can be practiced" {
  scores = [9, 9, 25, 60, 53, 0, 9, 9, 9, 9, 9, 9, 9, 9]
  results = List.filled_by(14, i => written_result(openings.all[i].spelling(), scores[i]))
  tab = open_season(results, openings.all[0])
  expect ["SWING", "HILL", "RAIN", "WAKE"].map(opening => best_of(tab, opening))
    == ["25 No medal Not kept", "60 Silver Not kept", "53 Bronze Not kept", "None No medal"]

  tab.click("Songbook")
  expect tab.count(css("dialog td button")) == 13 and not tab.is_visible("Practice STAND")
  expect tab.is_visible("It’s this morning’s, so sing that first.")
  for button in ["Close", "Sing at sunrise", "Sing anyway", "Songbook"] { tab.click(button) }
  expect not tab.is_visible("Practice STAND")
  wait(1m)
  expect tab.count(css("dialog td button")) == 14 and tab.is_visible("Practice STAND")
}

test "the songbook waits for the verdict, and then has the song to see and to hear" {
  tab = open_tab("/")
  tab.click("Mute")
  teach_the_first_song(tab)
  for button in ["Sing at sunrise", "Encore"] {
    tab.click(button)
    expect best_of(tab, "STAND") == "None No medal"
    tab.click("Skip to the end")
    expect best_of(tab, "STAND") == "36 Bronze See"
  }

  for button in ["Mute", "Songbook", "See your song from STAND"] { tab.click(button) }
  expect shown(tab, "dialog .call") == "-AND -ACK -AG -AKE -ASH -OW ST- H- B- L- R- S-"
  expect tab.is_visible("36 words, 6 by 6.") and tab.count(css("dialog .remove")) == 0
  tab.click("Play")
  expect shown(tab, ".sounding") == "STAND" and shown(tab, "dialog .sounding") == "STAND"
  wait(1m)
  expect heard().replace("- -", "") == shown(tab, "dialog .word") and heard(side: :theirs) == ""
  expect Set.of(tab.texts(css("dialog .word"))).size == 36 and tab.is_visible("Play")
}

test "a practice's best is in the songbook and not the journal, and its song says if it's muted" {
  tab = open_at_a_better_practice()
  tab.click("Journal")
  expect tab.is_visible("Your best score is 36, on morning 1.")
  for button in ["Close", "Mute"] { tab.click(button) }
  see_the_kept_song(tab)
  expect shown(tab, "dialog p") == "42 words, 6 by 7. The sound is muted."
}

test "during a concert, the songbook has the song that's about to be beaten" {
  tab = open_tab("/")
  teach(tab, "B-")
  for _ in openings.all {
    sing(tab)
    tab.click("Next morning")
  }

  teach(tab, "H- L-")
  for button in ["Sing at sunrise", "Sing anyway", "Songbook", "See your song from STAND"] {
    tab.click(button)
  }

  expect shown(tab, "dialog .word") == "STAND BAND" and tab.is_disabled("Play")
  expect tab.count(css("dialog .unsung, dialog .sounding")) == 0
  wait(1m)
  expect shown(tab, "dialog .word") == "STAND HAND LAND" and tab.is_enabled("Play")
}

test "a kept song is sung apart from the night's, and stops when it's put away" {
  tab = open_tab("/")
  tab.click("Mute")
  teach(tab, "B-")
  sing(tab)
  for button in ["Next morning", "Mute", "Songbook", "See your song from STAND", "Hear B-"] {
    tab.click(button)
  }

  wait(5s)
  tab.click("Play")
  tab.click(each("Stop", "All openings", "Close"))
  wait(5s)
  expect heard() == "B- -AND ST-"
}

test "Close is in view from the first opening to the last, and doesn't cover that one" {
  set_time_limit(120s)
  (width, height) = each((390, 844), (340, 480), (740, 300), (1280, 800))
  tab = open_tab("/")
  tab.resize(width, height)
  tab.click("Songbook")
  wait(1s)
  (sheet, close) = (tab.bounding_box(css("dialog")), tab.bounding_box("Close"))
  expect sheet.y < close.y and close.y + close.height < min(sheet.y + sheet.height, F64(height))

  tab.scroll_by(css(".pages"), 0.0, 9000.0)
  wait(1s)
  last = tab.bounding_box(css("dialog tbody tr:last-child"))
  expect shown(tab, "dialog tbody tr:last-child td:first-child") == "SING"
  expect tab.bounding_box("Close") == close and sheet.y < last.y and last.y + last.height < close.y
  expect not tab.overflows_horizontally(css("dialog, .pages"))
}
