// Moves that are made while the browser's storage is full, and saved once there's room.
import test_tabs { BrowserTab, css, open_tab }
import ./grid_scrolling { Grids }
import ./helpers {
  Ear, NoStrays, StillGrids, alerts, best_of, build, journal_of, shown, sing, start_practice, teach,
  teach_the_first_song,
}
import ./speaker { Speaker }
import ./stray_presses { Clicks }

with test_tabs, Speaker = Ear {}, Grids = StillGrids {}, Clicks = NoStrays {}

// Opens the verdict of a win of 36 to 6 that couldn't be saved, though there's room now.
fn open_with_an_unsaved_win() -> BrowserTab {
  tab = open_tab("/")
  teach_the_first_song(tab)
  tab.set_storage_full(true)
  sing(tab)
  tab.click("Dismiss")
  tab.set_storage_full(false)
  tab
}

test "while nothing can be saved, the songbook and practice still work" {
  tab = open_tab("/")
  tab.set_storage_full(true)
  sing(tab)
  start_practice(tab, "STAND")
  teach(tab, "B-")
  sing(tab)
  tab.click("Back to the morning")
  expect best_of(tab, "STAND") == "2 No medal See" and journal_of(tab) == "1 STAND Lars 1 6 lost"
}

test "a win that couldn't be saved is saved by a move in practice" {
  tab = open_with_an_unsaved_win()
  tab.click(build)
  teach(tab, "-ANK")
  tab.reload()
  expect tab.is_visible("You’re practicing STAND.") and tab.is_visible("19 lessons left")
  expect shown(tab, ".score.ours b") == "42" and tab.count(css("[role=alert]")) == 0
  for button in ["Back to the morning", "Drop it"] { tab.click(button) }
  expect tab.is_visible("Morning 1") and shown(tab, ".verdict p").starts_with("36 words to 6.")
  expect journal_of(tab) == "1 STAND Lars 36 6 won"
}

// This has every kind of move, and goes into a practice and out of it.
const tour: List<Text> = [
  "B-", "sing", build, "H-", "Mute", "sing", "Back to the morning", "Next morning",
  "Let Kiri improvise, for 3 lessons", "practice", "R-", "Set R- aside", "Bring back R-",
]

fn make(tab: BrowserTab, move: Str) {
  match move {
    "sing" => sing(tab)
    "practice" => start_practice(tab, "STAND")
    "B-" | "H-" | "R-" => teach(tab, move)
    else => tab.click(move)
  }
}

// Returns all that a reload should keep. It leaves any practice, to see the morning behind it.
fn all_that_lasts(tab: BrowserTab) -> List<Text> {
  night = ".desk > header h2, .call, .aside button, .clock small, .standing, .alert"
  var seen: List<Text> = [shown(tab, night), journal_of(tab), best_of(tab, "STAND")]
  seen.push(tab.attribute("Mute", "aria-pressed") else "")
  for button in ["Back to the morning", "Drop it"] {
    if tab.is_visible(button) { tab.click(button) }
  }

  seen + [shown(tab, night)]
}

test "once there's room, a reload after the next move has all that it would if there always was" {
  set_time_limit(120s)
  (next, moves_while_full) = (each(1..tour.size), each(1, 4))
  if tour[next] == "Mute" { return }
  (tab, roomy) = (open_tab("/"), open_tab("/", browser: "other"))
  for at, move in tour[..next + 1] {
    tab.set_storage_full(next - moves_while_full <= at < next)
    make(tab, move)
    make(roomy, move)
  }

  tab.reload()
  expect all_that_lasts(tab) == all_that_lasts(roomy)
}

const replaced = "Another tab’s game has replaced moves that this one couldn’t save. "
  + "Your best songs are kept."

test "an unsaved win gives way to another tab's result, and its song is kept" {
  (calls, result) = each(("Set H- aside", "30 6 won"), ("CL-", "0 6 lost"))
  tab = open_with_an_unsaved_win()
  other = open_tab("/")
  if calls == "CL-" { teach(other, calls) } else { other.click(calls) }
  sing(other)
  tab.click(build)
  expect alerts(tab) == replaced
  teach(tab, "-ANK")
  expect tab.count(css("[role=alert]")) == 0

  tab.reload()
  expect shown(tab, ".score.ours b") == "42" and journal_of(tab) == "1 STAND Lars {result}"
  for button in ["Back to the morning", "Drop it"] { tab.click(button) }
  expect best_of(tab, "STAND") == "36 Bronze See" and shown(tab, ".standing").contains("Not a new")
}

test "an unsaved win outlasts another tab's lessons on the same morning" {
  tab = open_with_an_unsaved_win()
  other = open_tab("/")
  teach(other, "-AY")
  tab.click("Next morning")
  tab.reload()
  for page in [tab, other] {
    expect page.is_visible("Morning 2") and journal_of(page) == "1 STAND Lars 36 6 won"
  }
}

test "unsaved lessons give way to another tab's, and later ones are saved" {
  is_practice = each(false, true)
  tab = open_tab("/")
  if is_practice {
    sing(tab)
    tab.click(build)
  }

  tab.set_storage_full(true)
  teach(tab, "B-")
  tab.set_storage_full(false)
  teach(open_tab("/"), "H-")
  teach(tab, "L-")
  expect tab.texts(css(".alert")) == [replaced]
  tab.reload()
  expect shown(tab, ".word") == "STAND HAND LAND"
}

test "an unsaved best is merged with those that another tab has saved since" {
  tab = open_tab("/")
  sing(tab)
  tab.click("Next morning")
  tab.set_storage_full(true)
  start_practice(tab, "STAND")
  teach(tab, "B- H-")
  sing(tab)
  tab.click("Back to the morning")
  tab.set_storage_full(false)

  other = open_tab("/")
  teach(other, "N-")
  sing(other)
  other.click("Next morning")
  teach(tab, "B-")
  tab.reload()
  expect best_of(tab, "STAND") == "3 No medal See" and best_of(tab, "LIGHT") == "2 No medal See"
  expect journal_of(tab) == "1 STAND Lars 1 6 lost 2 LIGHT Lars 2 6 lost"
}
