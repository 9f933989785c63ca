// Practice in two tabs, one of which hasn't heard of the other's moves.
import test_tabs { BrowserTab, css, open_tab }
import ./grid_scrolling { Grids }
import ./helpers {
  Ear, NoStrays, StillGrids, best_of, build_on_the_kept_song, journal_of, shown, sing,
  start_practice, teach, teach_the_first_song,
}
import ./save_helpers { put, saves_in }
import ./speaker { Speaker }
import ./stray_presses { Clicks }

with test_tabs, Speaker = Ear {}, Grids = StillGrids {}, Clicks = NoStrays {}

// Opens morning 2 in two browsers, so that the test can choose what each one hears.
fn open_both() -> (BrowserTab, BrowserTab) {
  (first, second) = (open_tab("/"), open_tab("/", browser: "other"))
  teach_the_first_song(first)
  sing(first)
  first.click("Next morning")
  put(second, saves_in(first))
  (first, second)
}

test "a move or a song is only for the night that its tab was showing" {
  (first, second) = open_both()
  start_practice(first, "STAND")
  put(second, saves_in(first), is_heard: false)
  teach(second, "B-")
  expect second.is_visible("You’re practicing STAND.") and second.is_visible("20 lessons left")
  expect second.has_text(css(".remarks"), "Another tab had changed the game")
  expect saves_in(second) == saves_in(first)

  first.click("Back to the morning")
  expect first.is_visible("20 lessons left")
  put(second, saves_in(first), is_heard: false)
  second.click("Sing at sunrise")
  expect second.is_visible("Morning 2") and second.is_visible("20 lessons left")
  expect journal_of(second) == "1 STAND Lars 36 6 won" and saves_in(second) == saves_in(first)
}

test "two tabs that teach one practice at once lose no call, and both have its best" {
  (first, second) = open_both()
  start_practice(first, "STAND")
  put(second, saves_in(first))
  teach(first, "H- B- L- R- S- -ACK -AG -AKE -ASH -OW")
  put(second, saves_in(first), is_heard: false)
  teach(second, "-ANK")
  sing(second)
  put(first, saves_in(second))
  expect shown(first, ".standing") == "Bronze 42 out of a perfect 72. A new best!"
  expect best_of(first, "STAND") == "42 Bronze See"
}

test "a tab that missed a whole practice doesn't lower its best" {
  (first, second) = open_both()
  start_practice(first, "STAND")
  teach(first, "H- B- L- R- S- -ACK -AG -AKE -ASH -OW -ANK")
  sing(first)
  first.click("Back to the morning")
  put(second, saves_in(first), is_heard: false)
  sing(second)
  second.reload()
  expect best_of(second, "STAND") == "42 Bronze See"
    and best_of(second, "LIGHT") == "1 No medal See"
}

test "a tab drops a practice only as it was showing it" {
  (first, second) = open_both()
  start_practice(first, "STAND")
  put(second, saves_in(first))
  teach(first, "B-")
  put(second, saves_in(first), is_heard: false)
  if each(true, false) {
    second.click("Back to the morning")
  } else {
    start_practice(second, "STAND")
  }

  expect shown(second, ".word") == "STAND BAND" and saves_in(second) == saves_in(first)
}

test "tabs share a practice that builds on a song, and one that's behind doesn't replace it" {
  (first, second) = open_both()
  build_on_the_kept_song(first)
  put(second, saves_in(first))
  teach(first, "-ANK")
  put(second, saves_in(first), is_heard: false)
  build_on_the_kept_song(second)
  expect second.has_text(css(".remarks"), "Another tab had changed the game")
  expect shown(second, ".score.ours b") == "42" and saves_in(second) == saves_in(first)
}

test "two tabs can't take a song past 22 calls between them" {
  set_time_limit(120s)
  (first, second) = open_both()
  build_on_the_kept_song(first)
  for button in ["Set H- aside", "Set B- aside"] { first.click(button) }
  teach(first, "-AID -ANK -ATE -AVE -AY -ENT -ICK -ING -INK -OCK -UCK")
  put(second, saves_in(first))
  teach(first, "-UMP")
  put(second, saves_in(first), is_heard: false)
  teach(second, "-UNG")
  expect second.has_text(css(".remarks"), "Another tab had changed the game")
  expect shown(second, ".score.ours b") == "72" and saves_in(second) == saves_in(first)
}

test "a question doesn't outlast the practice that it was about" {
  (tab, other) = (open_tab("/"), open_tab("/"))
  teach(tab, "CL-")
  tab.click("Sing at sunrise")
  sing(other)
  start_practice(other, "STAND")
  teach(other, "CL-")
  (button, yes) = each(("Back to the morning", "Drop it"), ("Sing at sunrise", "Sing anyway"))
  tab.click(button)
  expect tab.is_visible(yes)
  teach(other, "B-")
  expect not tab.is_visible(yes) and tab.is_visible("18 lessons left")
}

type Screen = night | verdict | practice | practice_verdict

// Goes from morning 1's verdict to a screen that has every kind of control.
fn Screen.reach(self, tab: BrowserTab) {
  if self == :night { tab.click("Next morning") }
  if self == :practice or self == :practice_verdict { start_practice(tab, "STAND") }
  if self != :verdict { teach(tab, "-ZZ") }
  if self == :practice_verdict {
    // Only a song that scored has hints, and can be built on.
    tab.click("Give up -ZZ")
    sing(tab)
  }
}

test "no control changes any night once a practice has been started, replaced or left" {
  set_time_limit(120s)
  (showing, newest) = each(
    (Screen.night, Screen.practice),
    (Screen.verdict, Screen.practice),
    (Screen.practice, Screen.verdict),
    (Screen.practice, Screen.practice),
    (Screen.practice_verdict, Screen.practice),
  )
  (tab, other) = (open_tab("/"), open_tab("/", browser: "other"))
  sing(tab)
  put(other, saves_in(tab))
  showing.reach(tab)
  other.store(:local, "season", tab.stored(:local, "season"))
  newest.reach(other)
  (seen, latest) = (saves_in(tab), saves_in(other))
  for control in 0..tab.count(css("button, input, .scroller, .hints")) {
    put(tab, seen)
    if tab.is_visible("Teach Kiri") {
      tab.type("Kiri sings beginnings", "W")
      tab.type("Mali sings endings", "OW")
    }

    put(tab, latest, is_heard: false)
    tab.focus("How to play")
    for _ in 0..control { tab.press("tab") }
    tab.press("enter")
    for yes in ["Sing anyway", "Drop it", "Practice STAND", "Drop it", "Skip to the end"] {
      if tab.is_visible(yes) { tab.click(yes) }
    }

    tab.press("escape")
    expect saves_in(tab) == latest
  }
}
