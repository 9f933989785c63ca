import test_tabs { BrowserTab, css, open_tab }
import ./grid_scrolling { Grids }
import ./helpers { Ear, NoStrays, StillGrids, shown, teach }
import ./speaker { Speaker }
import ./stray_presses { Clicks }

with test_tabs, Speaker = Ear {}, Grids = StillGrids {}, Clicks = NoStrays {}

// Saves another tab's game without telling this one, as when the browser has frozen it.
fn fall_behind(tab: BrowserTab, other: BrowserTab) {
  tab.store(:local, "season", other.stored(:local, "season"), is_heard: false)
}

fn lose_a_morning(tab: BrowserTab) {
  for button in ["Sing at sunrise", "Sing anyway", "Skip to the end", "Next morning"] {
    tab.click(button)
  }
}

test "a tab that's behind improvises a call that fits the newest song" {
  (tab, other) = (open_tab("/"), open_tab("/", browser: "other"))
  teach(other, "-OVE")
  fall_behind(tab, other)
  tab.click("Let Kiri improvise, for 3 lessons")
  expect shown(tab, ".silence s") == "" and shown(tab, ".score.ours b") == "4"
  expect shown(tab, ".remarks b").ends_with("fits:")
}

test "a tab that's behind can't add a call once the pair has sung" {
  (tab, other) = (open_tab("/"), open_tab("/", browser: "other"))
  for button in ["Sing at sunrise", "Sing anyway"] { other.click(button) }
  fall_behind(tab, other)
  teach(tab, "B-")
  expect shown(tab, ".ours .word") == "STAND" and shown(tab, ".score b") == "1 6"
}

test "a question about singing doesn't outlast its morning" {
  (tab, other) = (open_tab("/"), open_tab("/"))
  tab.click("Sing at sunrise")
  expect tab.is_visible("Sing anyway")
  lose_a_morning(other)
  expect not tab.is_visible("Sing anyway") and tab.is_visible("20 lessons left")
}

test "the question goes even if the tab only hears that the next morning has come" {
  (tab, other) = (open_tab("/"), open_tab("/", browser: "other"))
  tab.click("Sing at sunrise")
  lose_a_morning(other)
  tab.store(:local, "season", other.stored(:local, "season"))
  expect not tab.is_visible("Sing anyway") and tab.is_visible("Morning 2")
}

test "a tab that's a morning behind doesn't sing the new morning away" {
  (tab, other) = (open_tab("/"), open_tab("/", browser: "other"))
  teach(tab, "B- S- R- -ING")
  lose_a_morning(other)
  fall_behind(tab, other)
  tab.click("Sing at sunrise")
  expect tab.is_visible("Morning 2") and tab.is_visible("20 lessons left")
}

test "two tabs that teach at once lose no call, and pay once for the same one" {
  (call, words, left) = each(("H-", "STAND BAND HAND", 18), ("B-", "STAND BAND", 19))
  (tab, other) = (open_tab("/"), open_tab("/", browser: "other"))
  teach(other, "B-")
  fall_behind(tab, other)
  teach(tab, call)
  expect shown(tab, ".word") == words and tab.is_visible("{left} lessons left")
}

test "a tab that's behind gets no lessons that the other has used" {
  (tab, other) = (open_tab("/"), open_tab("/", browser: "other"))
  teach(other, "A B C D E F G H I J K L M N O P Q R S T")
  fall_behind(tab, other)
  if each(true, false) { teach(tab, "GR-") } else { tab.click("Let Kiri improvise, for 3 lessons") }
  expect shown(tab, ".call") == shown(other, ".call") and tab.is_disabled("Teach Kiri")
}

test "a tab that's behind doesn't sing a clash that it wasn't showing" {
  (tab, other) = (open_tab("/"), open_tab("/", browser: "other"))
  teach(tab, "B- S- R- -ING")
  teach(other, "B- S- R- -ING CL-")
  fall_behind(tab, other)
  tab.click("Sing at sunrise")
  expect tab.is_visible("15 lessons left") and shown(tab, ".silence s") == "CLAND"
  expect tab.has_text(css(".remarks"), "Another tab had changed the game")
}

test "a question about singing doesn't outlast the song that it was about" {
  (tab, other) = (open_tab("/"), open_tab("/"))
  teach(tab, "B- S- -ING")
  tab.click("Sing at sunrise")
  expect tab.is_visible("Sing anyway")
  teach(other, "CL-")
  expect not tab.is_visible("Sing anyway") and tab.is_visible("16 lessons left")
}

test "a tab that's a morning behind spends none of the new morning's lessons" {
  (tab, other) = (open_tab("/"), open_tab("/", browser: "other"))
  lose_a_morning(other)
  fall_behind(tab, other)
  teach(tab, "GR-")
  expect shown(tab, ".call") == "-IGHT L-" and tab.is_visible("20 lessons left")
  expect tab.has_text(css(".remarks"), "Another tab had changed the game")
}

// Controls are reached by the Tab key, so that any that's added later is tried too.
fn count_controls(tab: BrowserTab) -> Int { tab.count(css("button, input, .scroller")) }

// Shows one saved game while another is the newest, presses a control, and agrees to any question.
fn press_while_behind(tab: BrowserTab, control: Int, seen: Text?, newest: Text?) {
  tab.store(:local, "season", seen)
  if tab.is_visible("Teach Kiri") {
    tab.type("Kiri sings beginnings", "W")
    tab.type("Mali sings endings", "OW")
  }

  tab.store(:local, "season", newest, is_heard: false)
  tab.focus("How to play")
  for _ in 0..control { tab.press("tab") }
  tab.press("enter")
  if tab.is_visible("Sing anyway") { tab.click("Sing anyway") }
  tab.press("escape")
}

// Leaves B- and CL- clashing with -ILT, and S- set aside, and perhaps sings that.
fn rehearse_badly(tab: BrowserTab, sings: Bool) {
  teach(tab, "S- B- CL- -ILT")
  tab.click("Set S- aside")
  if sings {
    for button in ["Sing at sunrise", "Sing anyway", "Skip to the end"] { tab.click(button) }
  }
}

test "no control changes a morning that its tab wasn't showing" {
  set_time_limit(120s)
  (tab, other) = (open_tab("/"), open_tab("/", browser: "other"))
  rehearse_badly(tab, each(false, true))
  lose_a_morning(other)
  rehearse_badly(other, each(false, true))
  (seen, newest) = (tab.stored(:local, "season"), other.stored(:local, "season"))
  for control in 0..count_controls(tab) {
    press_while_behind(tab, control, seen, newest)
    expect tab.stored(:local, "season") == newest
  }
}

test "no control records a score that its tab wasn't showing" {
  set_time_limit(120s)
  (tab, other) = (open_tab("/"), open_tab("/", browser: "other"))
  (calls, unheard) =
    each(("B-", ""), ("B-", "CL-"), ("B- S- R- -ING", "L-"), ("B- S- R- -ING", "Set B- aside"))
  teach(tab, calls)
  teach(other, calls)
  if unheard.starts_with("Set") { other.click(unheard) } else { teach(other, unheard) }

  (seen, newest) = (tab.stored(:local, "season"), other.stored(:local, "season"))
  score = shown(tab, ".score.ours b")
  var recorded = List<Text>()
  for control in 0..count_controls(tab) {
    press_while_behind(tab, control, seen, newest)
    if not tab.is_visible("Skip to the end") { continue }
    tab.click("Skip to the end")
    recorded.push(shown(tab, ".score.ours b"))
  }

  expect recorded == if seen == newest { [score] } else { [] }
}

test "a perfect song on a morning isn't urged on, though it has lessons left" {
  set_time_limit(120s)
  tab = open_tab("/")
  for _ in 0..2 { lose_a_morning(tab) }
  teach(tab, "B- S- -AG -ALE -ANK -ASH -AT -AY -EAR -EAT -EEP -ELL -ILL -OON -ORE -OT -UM -UNG")
  expect shown(tab, ".score.ours b, .clock small") == "51 2 lessons left"
  expect shown(tab, ".finale span") == "This song is perfect, so sing it."
  tab.click("Set -UNG aside")
  expect shown(tab, ".score.ours b") == "48"
  expect shown(tab, ".finale span") == "You’re ahead. Sing now, or go on for a higher score."
}
