import test_tabs { BrowserTab, css, open_tab, wait }
import ./grid_scrolling { Grids }
import ./helpers {
  Ear, NoStrays, StillGrids, best_of, gold_song, heard, journal_of, open_at_the_first_verdict,
  see_the_kept_song, shown, sing, start_practice, teach,
}
import ./speaker { Speaker }
import ./stray_presses { Clicks }

with test_tabs, Speaker = Ear {}, Grids = StillGrids {}, Clicks = NoStrays {}

fn hints_in(tab: BrowserTab) -> List<Text> { tab.texts(css(".hints p")) }

test "four practices earn a tie, silver, gold and nothing, and leave the morning as it was" {
  set_time_limit(120s)
  tab = open_at_the_first_verdict()
  (season, morning) = (tab.stored(:local, "season"), tab.screen())
  start_practice(tab, "STAND")
  expect shown(tab, ".desk > header h2") == "Practice" and tab.is_visible("20 lessons left")
  expect shown(tab, ".target") == "A perfect song from STAND scores 72. Your best is 36."
  expect not tab.screen().contains("Lars") and tab.count(css(".theirs")) == 0

  teach(tab, "B- H- L- R- S- -ACK -AG -AKE -ASH -AY")
  so_far = heard().size
  tab.click("Sing at sunrise")
  wait(1m)
  expect heard()[so_far..].replace("- -", "").trim() == shown(tab, ".word")
  expect heard(side: :theirs) == ""
  expect shown(tab, ".standing") == "Bronze 36 out of a perfect 72. Not a new best: yours is 36."
  expect hints_in(tab)[0] == "B- was most in the way. It kept out -AVE, -ICK and -OCK."
  see_the_kept_song(tab)
  expect shown(tab, "dialog thead .call") == "-AND -ACK -AG -AKE -ASH -OW"
  tab.click("Close")

  tab.click("Try again")
  silver_song = gold_song.replace("L- ", "")
  teach(tab, silver_song)
  sing(tab)
  expect shown(tab, ".standing") == "Silver 54 out of a perfect 72. A new best!"
  expect hints_in(tab)[1] == "Kiri: 1 beginning would have fitted: L-."

  tab.click("Try again")
  teach(tab, "{silver_song} L-")
  sing(tab)
  expect shown(tab, ".standing") == "Gold 72 out of a perfect 72. A new best!"
  expect hints_in(tab)[1..]
    == ["Kiri: No other beginning would have fitted.", "Mali: 1 ending would have fitted: -UNG."]

  tab.click("Try again")
  teach(tab, "-ILL")
  sing(tab)
  expect shown(tab, ".standing") == "No medal 2 out of a perfect 72. Not a new best: yours is 72."
  expect hints_in(tab)[0] == "-ILL was most in the way. It kept out BL-, BR-, GL-, L- and STR-."

  expect best_of(tab, "STAND") == "72 Gold See"
  tab.click("Back to the morning")
  expect tab.screen() == morning and tab.stored(:local, "season") == season
  expect shown(tab, ".verdict p").starts_with("36 words to 6.")
  expect journal_of(tab) == "1 STAND Lars 36 6 won"
}

test "a morning that scored nothing can be practiced, and the opening alone is a best" {
  tab = open_tab("/")
  teach(tab, "CL-")
  sing(tab)
  expect best_of(tab, "STAND") == "None No medal"
  start_practice(tab, "STAND")
  sing(tab)
  expect shown(tab, ".standing") == "No medal 1 out of a perfect 72. A new best!"
  expect hints_in(tab).map(hint => Text(hint.cut_text(" would").0))
    == ["Kiri: 11 beginnings", "Mali: 120 endings"]
}

test "a practice outlasts a reload, and going back drops it and finds the morning as it was" {
  tab = open_at_the_first_verdict()
  tab.click("Next morning")
  teach(tab, "B-")
  start_practice(tab, "STAND")
  teach(tab, "R- -OW")
  tab.reload()
  expect tab.is_visible("You’re practicing STAND.") and tab.is_visible("18 lessons left")
  for button in ["Back to the morning", "Keep practicing"] { tab.click(button) }
  expect shown(tab, ".score.ours b") == "4"

  for button in ["Back to the morning", "Drop it"] { tab.click(button) }
  expect tab.is_visible("Morning 2") and shown(tab, "tbody .call") == "L- B-"
  expect shown(tab, ".score.ours b") == "2" and tab.is_visible("19 lessons left")
  expect shown(tab, ".score.theirs") == "The Agiles 12 words to beat"
  start_practice(tab, "STAND")
  expect shown(tab, ".word") == "STAND" and tab.is_visible("20 lessons left")
}

test "replacing a practice asks first, and only if it has used lessons" {
  tab = open_at_the_first_verdict()
  for _ in 0..2 { start_practice(tab, "STAND") }
  tab.click("Let Kiri improvise, for 3 lessons")
  for (answer, left) in [("Keep practicing", 17), ("Drop it", 20)] {
    start_practice(tab, "STAND")
    tab.click(answer)
    expect tab.is_visible("{left} lessons left")
  }

  tab.click("Back to the morning")
  expect tab.is_visible("Morning 1")
}

test "a practice's concert hides its own song and not the morning's, and can be left" {
  tab = open_tab("/")
  sing(tab)
  start_practice(tab, "STAND")
  teach(tab, "B-")
  tab.click("Sing at sunrise")
  expect best_of(tab, "STAND") == "1 No medal See" and shown(tab, ".score.best b") == "1"
  expect journal_of(tab) == "1 STAND Lars 1 6 lost" and tab.count(css(".hints, .standing")) == 0
  tab.click("Back to the morning")
  expect tab.is_visible("The Lars keep their tree") and best_of(tab, "STAND") == "2 No medal See"
}
