// Damage to one of the three saves, and what the page keeps and says.
import test_tabs { BrowserTab, css, open_tab }
import ./grid_scrolling { Grids }
import ./helpers { Ear, NoStrays, StillGrids, alerts, best_of, build_on_the_kept_song, calls_in, gold_song, journal_of, open_at_the_first_verdict, see_the_kept_song, shown, sing, start_practice, teach }
import ./openings
import ./save_helpers { damage, open_from, saved, written_night, written_practice }
import ./speaker { Speaker }
import ./stray_presses { Clicks }

with test_tabs, Speaker = Ear {}, Grids = StillGrids {}, Clicks = NoStrays {}

// Opens morning 2 with B- taught, after STAND has been sung for 36 and practiced for 72.
fn open_with_gold() -> BrowserTab {
  tab = open_at_the_first_verdict()
  start_practice(tab, "STAND")
  teach(tab, gold_song)
  sing(tab)
  for button in ["Back to the morning", "Next morning"] { tab.click(button) }
  teach(tab, "B-")
  tab
}

fn expect_the_morning(tab: BrowserTab) {
  expect tab.is_visible("Morning 2") and shown(tab, "tbody .call") == "L- B-"
  expect tab.is_visible("19 lessons left") and journal_of(tab) == "1 STAND Lars 36 6 won"
}

const practice_lost = "Your saved practice was lost, so you’re back at the morning."

test "a damaged night doesn't cost the songbook, and a damaged practice costs only itself" {
  set_time_limit(120s)
  spoiled = each(`"minutes_left":60`, `"minutes_left`)
  tab = open_with_gold()
  damage(tab, "season", `"minutes_left":57`, spoiled)
  tab.reload()
  expect tab.is_visible("Morning 2") and tab.is_visible("20 lessons left")
  see_the_kept_song(tab)
  expect tab.count(css("dialog .word")) == 72
  tab.click("Close")

  teach(tab, "B-")
  book = tab.stored(:local, "songbook")
  start_practice(tab, "STAND")
  teach(tab, "R-")
  damage(tab, "practice", `"minutes_left":57`, spoiled)
  tab.reload()
  expect alerts(tab) == practice_lost and best_of(tab, "STAND") == "72 Gold See"
  expect_the_morning(tab)

  teach(tab, "N-")
  tab.reload()
  expect alerts(tab) == "" and tab.stored(:local, "songbook") == book
}

const result_lost = "The end of your saved game couldn’t be read, so this morning starts again. "
  + "Its night and any result were lost, and the results before it are kept."

// Opens morning 2 with B- taught, after a win of 36 to 6.
fn open_after_a_win() -> BrowserTab {
  tab = open_at_the_first_verdict()
  tab.click("Next morning")
  teach(tab, "B-")
  tab
}

// Reloads with `ending` in place of the saved season's text from `start` on.
fn replace_the_end(tab: BrowserTab, start: Str, ending: Str) {
  text = saved(tab, "season")
  expect text.contains(start)
  tab.store(:local, "season", text.cut_text(start).0 + ending)
  tab.reload()
}

fn expect_morning_2_afresh(tab: BrowserTab) {
  expect tab.is_visible("Morning 2") and tab.is_visible("The Agiles")
  expect shown(tab, ".call") == "-IGHT L-" and tab.is_visible("20 lessons left")
  expect journal_of(tab) == "1 STAND Lars 36 6 won" and alerts(tab) == result_lost

  teach(tab, "N-")
  tab.reload()
  expect journal_of(tab) == "1 STAND Lars 36 6 won" and alerts(tab) == ""
}

test "damage at the end of an unsung night costs only that morning" {
  (start, ending) = each((`57}}`, `57x}`), (`"night":`, `"night":garbage}`))
  tab = open_after_a_win()
  replace_the_end(tab, start, ending)
  expect_morning_2_afresh(tab)
}

test "a season that's cut short in today's result keeps the earlier ones, and today's best" {
  tab = open_after_a_win()
  sing(tab)
  replace_the_end(tab, `,"theirs":12`, "")
  expect_morning_2_afresh(tab)
  expect best_of(tab, "LIGHT") == "2 No medal See"
}

test "a result whose name is misspelled isn't taken for an unsung morning" {
  tab = open_after_a_win()
  sing(tab)
  damage(tab, "season", `"today"`, `"todax"`)
  tab.reload()
  expect_morning_2_afresh(tab)
}

test "a season that's cut short in an earlier result starts afresh" {
  tab = open_after_a_win()
  replace_the_end(tab, `,"ours":36`, "")
  expect tab.is_visible("Morning 1") and journal_of(tab) == ""
  expect alerts(tab).starts_with("Your saved game couldn’t be read, so this is a new one.")
}

test "a damaged kept song costs only itself, and the page says so before it's replaced" {
  set_time_limit(120s)
  arrival = each("reload", "heard", "unheard")
  tab = open_with_gold()
  damage(tab, "songbook", `"UMP"]`, `"UMP`, is_heard: arrival == "heard")
  if arrival == "reload" { tab.reload() }
  if arrival == "unheard" { teach(tab, "N-") }
  expect alerts(tab)
    == "Your kept song from STAND couldn’t be read, and was lost. Its score stands."
  expect best_of(tab, "STAND") == "72 Gold Not kept"
  expect_the_morning(tab)

  teach(tab, "N-")
  tab.reload()
  expect alerts(tab) == "" and best_of(tab, "STAND") == "72 Gold Not kept"
}

test "a songbook that can't be read at all starts again from the results" {
  set_time_limit(120s)
  tab = open_with_gold()
  tab.store(:local, "songbook", "?")
  tab.reload()
  expect alerts(tab).starts_with("Part of your songbook couldn’t be read")
  expect best_of(tab, "STAND") == "36 Bronze Not kept"
  expect_the_morning(tab)
}

test "a song outlasts the night that it was sung in, even if that's damaged at once" {
  tab = open_tab("/")
  teach(tab, "B-")
  sing(tab)
  (key, from) =
    each(("season", `"minutes_left":57`), ("season", `"earlier"`), ("songbook", `"AND"`))
  damage(tab, key, from, "?")
  tab.reload()
  expect best_of(tab, "STAND") == "2 No medal See" and not alerts(tab).contains("song")
}

test "a practice is dropped if a damaged night brings on the morning with its opening" {
  tab = open_from("S", "ING", wins: 13)
  teach(tab, "B-")
  sing(tab)
  start_practice(tab, "STAND")
  damage(tab, "season", `"minutes_left":57`, `"minutes_left":60`)
  tab.reload()
  expect tab.is_visible("Morning 15") and alerts(tab).ends_with(practice_lost)
  sing(tab)
  expect tab.is_visible("Morning 15") and alerts(tab) == ""
}

test "a damaged practice that built on a song costs neither that song nor the morning" {
  set_time_limit(120s)
  (from, to) = each((`"minutes_left":57`, `"minutes_left":60`), (`"carried":20`, `"carried`))
  tab = open_with_gold()
  build_on_the_kept_song(tab)
  tab.click("Set L- aside")
  teach(tab, "B-")
  damage(tab, "practice", from, to)
  tab.reload()
  expect alerts(tab) == practice_lost and best_of(tab, "STAND") == "72 Gold See"
  expect_the_morning(tab)
}

test "a practice that was saved before songs could be built on still opens" {
  tab = open_from("L", "IGHT", wins: 1)
  (added, resting) = (calls_in("-OW R-"), calls_in("R-"))
  night = written_night(openings.after(0), added: added, resting: resting, minutes_left: 54)
  tab.store(:local, "practice", written_practice(night))
  tab.reload()
  expect alerts(tab) == "" and tab.is_visible("18 lessons left")
  expect shown(tab, ".word") == "STAND STOW" and shown(tab, ".aside button") == "R-"
}

test "while nothing can be saved, the songbook and practice still work" {
  tab = open_tab("/")
  tab.set_storage_full(true)
  sing(tab)
  start_practice(tab, "STAND")
  teach(tab, "B-")
  sing(tab)
  tab.click("Back to the morning")
  expect best_of(tab, "STAND") == "2 No medal See" and journal_of(tab) == "1 STAND Lars 1 6 lost"
}
