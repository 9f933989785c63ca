// Two tabs on one game. Most tests use two browsers, so that they can choose what each tab hears.
import test_tabs { BrowserTab, css, open_tab, wait }
import ./grid_scrolling { Grids }
import ./helpers {
  Ear, NoStrays, StillGrids, best_of, build_on_the_kept_song, heard, journal_of, lose_a_morning,
  shown, sing, start_practice, teach, teach_the_first_song,
}
import ./save_helpers { put, saves_in }
import ./speaker { Speaker }
import ./stray_presses { Clicks }

with test_tabs, Speaker = Ear {}, Grids = StillGrids {}, Clicks = NoStrays {}

// Saves the other's game without telling this tab, as when the browser has frozen it.
fn fall_behind(tab: BrowserTab, other: BrowserTab) { put(tab, saves_in(other), is_heard: false) }

// A morning in two tabs.

test "the repertoire outlasts a reload, and two tabs share it" {
  tab = open_tab("/")
  other = open_tab("/")
  teach(tab, "B- CL-")
  teach(other, "-ING")
  other.click("Set CL- aside")
  tab.reload()
  expect shown(tab, ".word") == "STAND STING BAND BING" and shown(tab, ".aside button") == "CL-"
}

test "a tab that's behind improvises a call that fits the newest song" {
  (tab, other) = (open_tab("/"), open_tab("/", browser: "other"))
  teach(other, "-OVE")
  fall_behind(tab, other)
  tab.click("Let Kiri improvise, for 3 lessons")
  expect shown(tab, ".silence s") == "" and shown(tab, ".score.ours b") == "4"
  expect shown(tab, ".remarks b").ends_with("fits:")
}

test "a tab that's behind can't add a call once the pair has sung" {
  (tab, other) = (open_tab("/"), open_tab("/", browser: "other"))
  for button in ["Sing at sunrise", "Sing anyway"] { other.click(button) }
  fall_behind(tab, other)
  teach(tab, "B-")
  expect shown(tab, ".ours .word") == "STAND" and shown(tab, ".score b") == "1 6"
}

test "a question about singing doesn't outlast its morning" {
  (tab, other) = (open_tab("/"), open_tab("/"))
  tab.click("Sing at sunrise")
  expect tab.is_visible("Sing anyway")
  lose_a_morning(other)
  expect not tab.is_visible("Sing anyway") and tab.is_visible("20 lessons left")
}

test "the question goes even if the tab only hears that the next morning has come" {
  (tab, other) = (open_tab("/"), open_tab("/", browser: "other"))
  tab.click("Sing at sunrise")
  lose_a_morning(other)
  tab.store(:local, "season", other.stored(:local, "season"))
  expect not tab.is_visible("Sing anyway") and tab.is_visible("Morning 2")
}

test "a tab that's a morning behind doesn't sing the new morning away" {
  (tab, other) = (open_tab("/"), open_tab("/", browser: "other"))
  teach(tab, "B- S- R- -ING")
  lose_a_morning(other)
  fall_behind(tab, other)
  tab.click("Sing at sunrise")
  expect tab.is_visible("Morning 2") and tab.is_visible("20 lessons left")
}

test "two tabs that teach at once lose no call, and pay once for the same one" {
  (call, words, left) = each(("H-", "STAND BAND HAND", 18), ("B-", "STAND BAND", 19))
  (tab, other) = (open_tab("/"), open_tab("/", browser: "other"))
  teach(other, "B-")
  fall_behind(tab, other)
  teach(tab, call)
  expect shown(tab, ".word") == words and tab.is_visible("{left} lessons left")
}

test "a tab that's behind gets no lessons that the other has used" {
  (tab, other) = (open_tab("/"), open_tab("/", browser: "other"))
  teach(other, "A B C D E F G H I J K L M N O P Q R S T")
  fall_behind(tab, other)
  if each(true, false) { teach(tab, "GR-") } else { tab.click("Let Kiri improvise, for 3 lessons") }
  expect shown(tab, ".call") == shown(other, ".call") and tab.is_disabled("Teach Kiri")
}

test "a tab that's behind doesn't sing a clash that it wasn't showing" {
  (tab, other) = (open_tab("/"), open_tab("/", browser: "other"))
  teach(tab, "B- S- R- -ING")
  teach(other, "B- S- R- -ING CL-")
  fall_behind(tab, other)
  tab.click("Sing at sunrise")
  expect tab.is_visible("15 lessons left") and shown(tab, ".silence s") == "CLAND"
  expect tab.has_text(css(".remarks"), "Another tab had changed the game")
}

test "a question about singing doesn't outlast the song that it was about" {
  (tab, other) = (open_tab("/"), open_tab("/"))
  teach(tab, "B- S- -ING")
  tab.click("Sing at sunrise")
  expect tab.is_visible("Sing anyway")
  teach(other, "CL-")
  expect not tab.is_visible("Sing anyway") and tab.is_visible("16 lessons left")
}

test "a tab that's a morning behind spends none of the new morning's lessons" {
  (tab, other) = (open_tab("/"), open_tab("/", browser: "other"))
  lose_a_morning(other)
  fall_behind(tab, other)
  teach(tab, "GR-")
  expect shown(tab, ".call") == "-IGHT L-" and tab.is_visible("20 lessons left")
  expect tab.has_text(css(".remarks"), "Another tab had changed the game")
}

test "a concert stops when another tab starts the next morning" {
  tab = open_tab("/")
  for button in ["Sing at sunrise", "Sing anyway"] { tab.click(button) }
  open_tab("/").click("Next morning")
  wait(1m)
  expect heard(side: :theirs) == "" and shown(tab, ".word") == "LIGHT"
}

// A practice in two tabs.

// Opens morning 2 in both browsers.
fn open_both() -> (BrowserTab, BrowserTab) {
  (first, second) = (open_tab("/"), open_tab("/", browser: "other"))
  teach_the_first_song(first)
  sing(first)
  first.click("Next morning")
  put(second, saves_in(first))
  (first, second)
}

test "a move or a song is only for the night that its tab was showing" {
  (first, second) = open_both()
  start_practice(first, "STAND")
  fall_behind(second, first)
  teach(second, "B-")
  expect second.is_visible("You’re practicing STAND.") and second.is_visible("20 lessons left")
  expect second.has_text(css(".remarks"), "Another tab had changed the game")
  expect saves_in(second) == saves_in(first)

  first.click("Back to the morning")
  expect first.is_visible("20 lessons left")
  fall_behind(second, first)
  second.click("Sing at sunrise")
  expect second.is_visible("Morning 2") and second.is_visible("20 lessons left")
  expect journal_of(second) == "1 STAND Lars 36 6 won" and saves_in(second) == saves_in(first)
}

test "two tabs that teach one practice at once lose no call, and both have its best" {
  (first, second) = open_both()
  start_practice(first, "STAND")
  put(second, saves_in(first))
  teach(first, "H- B- L- R- S- -ACK -AG -AKE -ASH -OW")
  fall_behind(second, first)
  teach(second, "-ANK")
  sing(second)
  put(first, saves_in(second))
  expect shown(first, ".standing") == "Bronze 42 out of a perfect 72. A new best!"
  expect best_of(first, "STAND") == "42 Bronze See"
}

test "a tab that missed a whole practice doesn't lower its best" {
  (first, second) = open_both()
  start_practice(first, "STAND")
  teach(first, "H- B- L- R- S- -ACK -AG -AKE -ASH -OW -ANK")
  sing(first)
  first.click("Back to the morning")
  fall_behind(second, first)
  sing(second)
  second.reload()
  expect best_of(second, "STAND") == "42 Bronze See"
    and best_of(second, "LIGHT") == "1 No medal See"
}

test "a tab drops a practice only as it was showing it" {
  (first, second) = open_both()
  start_practice(first, "STAND")
  put(second, saves_in(first))
  teach(first, "B-")
  fall_behind(second, first)
  if each(true, false) {
    second.click("Back to the morning")
  } else {
    start_practice(second, "STAND")
  }

  expect shown(second, ".word") == "STAND BAND" and saves_in(second) == saves_in(first)
}

test "tabs share a practice that builds on a song, and one that's behind doesn't replace it" {
  (first, second) = open_both()
  build_on_the_kept_song(first)
  put(second, saves_in(first))
  teach(first, "-ANK")
  fall_behind(second, first)
  build_on_the_kept_song(second)
  expect second.has_text(css(".remarks"), "Another tab had changed the game")
  expect shown(second, ".score.ours b") == "42" and saves_in(second) == saves_in(first)
}

test "two tabs can't take a song past 22 calls between them" {
  set_time_limit(120s)
  (first, second) = open_both()
  build_on_the_kept_song(first)
  for button in ["Set H- aside", "Set B- aside"] { first.click(button) }
  teach(first, "-AID -ANK -ATE -AVE -AY -ENT -ICK -ING -INK -OCK -UCK")
  put(second, saves_in(first))
  teach(first, "-UMP")
  fall_behind(second, first)
  teach(second, "-UNG")
  expect second.has_text(css(".remarks"), "Another tab had changed the game")
  expect shown(second, ".score.ours b") == "72" and saves_in(second) == saves_in(first)
}

test "a question doesn't outlast the practice that it was about" {
  (tab, other) = (open_tab("/"), open_tab("/"))
  teach(tab, "CL-")
  tab.click("Sing at sunrise")
  sing(other)
  start_practice(other, "STAND")
  teach(other, "CL-")
  (button, yes) = each(("Back to the morning", "Drop it"), ("Sing at sunrise", "Sing anyway"))
  tab.click(button)
  expect tab.is_visible(yes)
  teach(other, "B-")
  expect not tab.is_visible(yes) and tab.is_visible("18 lessons left")
}

// Every control, in a tab that's behind.

// What's saved after a press, and the score at the end of any concert that it began.
data Aftermath { saves: List<Text?>, score_sung: Text? }

// Presses each control in turn, while the tab shows its own game and the other's is the newest.
// Controls are reached by the Tab key, so that any that's added later is tried too.
fn press_every_control(tab: BrowserTab, other: BrowserTab) -> List<Aftermath> {
  seen = saves_in(tab)
  var presses = List<Aftermath>()
  for control in 0..tab.count(css("button, input, .scroller, .hints")) {
    put(tab, seen)
    if tab.is_visible("Teach Kiri") {
      tab.type("Kiri sings beginnings", "W")
      tab.type("Mali sings endings", "OW")
    }

    fall_behind(tab, other)
    tab.focus("How to play")
    for _ in 0..control { tab.press("tab") }
    tab.press("enter")
    for yes in ["Sing anyway", "Drop it", "Practice STAND", "Drop it"] {
      if tab.is_visible(yes) { tab.click(yes) }
    }

    tab.press("escape")
    has_sung = tab.is_visible("Skip to the end")
    if has_sung { tab.click("Skip to the end") }
    score_sung = if has_sung { shown(tab, ".score.ours b") } else { none }
    presses.push(Aftermath { saves: saves_in(tab), score_sung })
  }

  presses
}

// Leaves B- and CL- clashing with -ILT, and S- set aside, and perhaps sings that.
fn rehearse_badly(tab: BrowserTab, sings: Bool) {
  teach(tab, "S- B- CL- -ILT")
  tab.click("Set S- aside")
  if sings {
    for button in ["Sing at sunrise", "Sing anyway", "Skip to the end"] { tab.click(button) }
  }
}

test "no control changes a morning that its tab wasn't showing" {
  set_time_limit(120s)
  (tab, other) = (open_tab("/"), open_tab("/", browser: "other"))
  rehearse_badly(tab, each(false, true))
  lose_a_morning(other)
  rehearse_badly(other, each(false, true))
  for press in press_every_control(tab, other) { expect press.saves == saves_in(other) }
}

test "no control records a score that its tab wasn't showing" {
  set_time_limit(120s)
  (tab, other) = (open_tab("/"), open_tab("/", browser: "other"))
  (calls, unheard) =
    each(("B-", ""), ("B-", "CL-"), ("B- S- R- -ING", "L-"), ("B- S- R- -ING", "Set B- aside"))
  teach(tab, calls)
  teach(other, calls)
  if unheard.starts_with("Set") { other.click(unheard) } else { teach(other, unheard) }

  score = shown(tab, ".score.ours b")
  recorded = press_every_control(tab, other).filter_map(press => press.score_sung)
  expect recorded == if unheard == "" { [score] } else { [] }
}

type Screen = night | verdict | practice | practice_verdict

// Goes from morning 1's verdict to a screen that has every kind of control.
fn Screen.reach(self, tab: BrowserTab) {
  if self == :night { tab.click("Next morning") }
  if self == :practice or self == :practice_verdict { start_practice(tab, "STAND") }
  if self != :verdict { teach(tab, "-ZZ") }
  if self == :practice_verdict {
    // Only a song that scored has hints, and can be built on.
    tab.click("Give up -ZZ")
    sing(tab)
  }
}

test "no control changes any night once a practice has been started, replaced or left" {
  set_time_limit(120s)
  (showing, newest) = each(
    (Screen.night, Screen.practice),
    (Screen.verdict, Screen.practice),
    (Screen.practice, Screen.verdict),
    (Screen.practice, Screen.practice),
    (Screen.practice_verdict, Screen.practice),
  )
  (tab, other) = (open_tab("/"), open_tab("/", browser: "other"))
  sing(tab)
  put(other, saves_in(tab))
  showing.reach(tab)
  other.store(:local, "season", tab.stored(:local, "season"))
  newest.reach(other)
  for press in press_every_control(tab, other) { expect press.saves == saves_in(other) }
}
