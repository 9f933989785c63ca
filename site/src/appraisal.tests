import test_tabs { css, open_tab }
import ./grid_scrolling { Grids }
import ./helpers { Ear, NoStrays, StillGrids, shown, sing, teach, teach_the_first_song }
import ./save_helpers { open_from }
import ./speaker { Speaker }
import ./stray_presses { Clicks }

with test_tabs, Speaker = Ear {}, Grids = StillGrids {}, Clicks = NoStrays {}

test "the verdict gives the medal and both hints, and the concert doesn't" {
  tab = open_tab("/")
  teach_the_first_song(tab)
  for button in ["Sing at sunrise", "Encore"] {
    tab.click(button)
    expect tab.count(css(".hints, .standing")) == 0
    tab.click("Skip to the end")
    expect shown(tab, ".verdict p").starts_with("36 words to 6.")
    expect shown(tab, ".standing") == "Bronze 36 out of a perfect 72. A new best!"
    expect tab.texts(css(".hints p")) == [
      "H- was most in the way. It kept out -ENT, -ING and -UCK.",
      "Kiri: No other beginning would have fitted.",
      "Mali: 5 endings would have fitted: -ANK, -ATE, -AY, -UMP and -UNG.",
    ]
  }
}

test "a song with a silence has no medal and no hints" {
  tab = open_tab("/")
  teach(tab, "CL-")
  sing(tab)
  expect shown(tab, ".standing") == "No medal 0 out of a perfect 72. Not a new best."
  expect tab.count(css(".hints")) == 0
}

test "a verdict still says whether its song was a new best after a reload" {
  (calls, standing) = each(
    ("B- H- -ILL -ACK", "No medal 9 out of a perfect 72. Not a new best: yours is 9."),
    ("B- H- L- -ACK -AY", "No medal 12 out of a perfect 72. A new best!"),
  )
  tab = open_from("ST", "AND", wins: 1)
  teach(tab, calls)
  sing(tab)
  tab.reload()
  expect shown(tab, ".standing") == standing
}

test "the longest list of hints doesn't bury the verdict's buttons" {
  tab = open_from("S", "ING")
  tab.resize(each(340, 1280), 800)
  sing(tab)
  expect shown(tab, ".missed.ending").starts_with("Mali: 693 endings would have fitted: ")
  missed = tab.bounding_box(css(".hints"))
  expect tab.bounding_box("Next morning").y < missed.y and missed.height < 250.0
  expect not tab.overflows_horizontally(css("html"))
}
