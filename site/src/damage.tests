// Damage to one of the three saves, and what the page keeps and says. salvage.tests and
// songbook_salvage.tests try damage at every place in a text, without the page.
import test_tabs { BrowserTab, css, open_tab }
import ./grid_scrolling { Grids }
import ./helpers {
  Ear, NoStrays, StillGrids, alerts, best_of, build_on_the_kept_song, gold_song, journal_of,
  lose_a_morning, open_a_full_practice, open_at_a_better_practice, open_at_the_first_verdict,
  progress, see_the_kept_song, shown, sing, start_practice, teach,
}
import ./save_helpers { damage, open_from, saved }
import ./speaker { Speaker }
import ./stray_presses { Clicks }

with test_tabs, Speaker = Ear {}, Grids = StillGrids {}, Clicks = NoStrays {}

const night_lost = "Only the night was lost"

const result_lost = "The end of your saved game couldn’t be read, so this morning starts again. "
  + "Its night and any result were lost, and the results before it are kept."

const practice_lost = "Your saved practice was lost, so you’re back at the morning."

// Opens morning 2 with B- taught, after a win of 36 to 6.
fn open_after_a_win() -> BrowserTab {
  tab = open_at_the_first_verdict()
  tab.click("Next morning")
  teach(tab, "B-")
  tab
}

// Opens morning 2 with B- taught, after STAND has been sung for 36 and practiced for 72.
fn open_with_gold() -> BrowserTab {
  tab = open_at_the_first_verdict()
  start_practice(tab, "STAND")
  teach(tab, gold_song)
  sing(tab)
  for button in ["Back to the morning", "Next morning"] { tab.click(button) }
  teach(tab, "B-")
  tab
}

fn expect_the_morning(tab: BrowserTab) {
  expect tab.is_visible("Morning 2") and shown(tab, "tbody .call") == "L- B-"
  expect tab.is_visible("19 lessons left") and journal_of(tab) == "1 STAND Lars 36 6 won"
}

// The season's night.

test "a saved night that breaks the rules is started afresh" {
  tab = open_tab("/")
  teach(tab, "B-")
  damage(tab, "season", "57", "60")
  tab.reload()
  expect shown(tab, ".word") == "STAND"
}

test "a saved night whose opening isn't a word is started afresh" {
  (ending, word) = each(("ING", "CLING"), ("AND", "STAND"))
  tab = open_from("CL", ending)
  expect shown(tab, ".word") == word and tab.count(css(".silence, .flawed")) == 0
}

test "a saved game can't have set aside a call that was never learned" {
  tab = open_tab("/")
  teach(tab, "H-")
  damage(tab, "season", `"resting":[]`, `"resting":[{"part":"beginning","letters":"B"}]`)
  tab.reload()
  teach(tab, "B-")
  expect shown(tab, ".word") == "STAND BAND"
}

test "an unsung night that can't be read starts again, and the journal and ladder are kept" {
  tab = open_from("CL", "AND", wins: 3)
  damaged = saved(tab, "season")
  expect tab.is_visible("Morning 4") and shown(tab, ".call") == "-ILL H-"
  expect tab.is_visible("20 lessons left")
  expect shown(tab, ".score.theirs") == "The Hoolocks 25 words to beat"
  expect journal_of(tab) == "1 STAND Lars 9 6 won 2 STAND Lars 9 6 won 3 STAND Lars 9 6 won"
  expect shown(tab, ".beaten .title") == "Lars" and shown(tab, ".current .title") == "Hoolocks"
  expect tab.has_text(css("[role=alert]"), night_lost)

  teach(tab, "B-")
  tab.reload()
  expect tab.is_visible("Morning 4") and shown(tab, ".score.ours b") == "2"
  expect tab.stored(:local, "season.unread") == damaged and tab.count(css("[role=alert]")) == 0
}

test "a sung night that can't be read keeps its result, and the next morning starts" {
  tab = open_tab("/")
  teach(tab, "B- -ILL -ACK -UNK")
  tab.click("Sing at sunrise")
  damage(tab, "season", `"minutes_left":48`, `"minutes_left":60`)
  tab.reload()
  expect tab.is_visible("Morning 2") and shown(tab, ".call") == "-IGHT L-"
  expect shown(tab, ".score.theirs") == "The Agiles 12 words to beat"
  expect journal_of(tab) == "1 STAND Lars 8 6 won" and tab.has_text(css("[role=alert]"), night_lost)
}

// A tab may come to a damaged save afresh, or while it shows an older game, and hear of it or not.
type Arrival = reload | heard | unheard

// Returns nights that can't be read: some aren't nights, some break a rule, and some aren't JSON.
fn spoiled(night: Str) -> List<Text> {
  var nights: List<Text> = ["null", "7", `{}`, night.replace("57", "60"), night.replace("L", "Z")]
  for at in 0..night.size - 1 by 25 { nights.push(night[..at] + `\?` + night[at + 1..]) }
  nights
}

test "however the night is damaged, every result is kept, and no morning is sung twice" {
  set_time_limit(120s)
  (is_sung, arrival) = (each(false, true), Arrival.all[each(0..Arrival.all.size)])
  tab = open_tab("/")
  teach(tab, "B- -ILL -ACK -UNK")
  older = saved(tab, "season")
  for button in ["Sing at sunrise", "Skip to the end", "Next morning"] { tab.click(button) }
  teach(tab, "N-")
  unsung = saved(tab, "season")
  night = unsung[..unsung.size - 1].cut_text(`"night":`).1 else panic("no night was saved")
  if is_sung {
    for button in ["Sing at sunrise", "Sing anyway", "Skip to the end"] { tab.click(button) }
  }

  (whole, results) = (saved(tab, "season"), journal_of(tab))
  (morning, calls) = if is_sung { ("Morning 3", "-ING SW-") } else { ("Morning 2", "-IGHT L-") }
  for other_night in spoiled(night) {
    damaged = whole.replace(night, other_night)
    tab.store(:local, "season", older)
    tab.store(:local, "season.unread", none)
    tab.store(:local, "season", damaged, is_heard: arrival == :heard)
    if arrival == :reload { tab.reload() }
    if arrival == :unheard { teach(tab, "S-") }
    expect tab.is_visible(morning) and shown(tab, ".call") == calls
    expect tab.is_visible("20 lessons left") and tab.has_text(css(".desk"), night_lost)

    teach(tab, "R-")
    expect not tab.has_text(css(".desk"), night_lost)
    tab.reload()
    expect journal_of(tab) == results and tab.is_visible("19 lessons left")
    expect tab.stored(:local, "season.unread") == damaged
  }
}

test "a tab that had read the night before it was damaged goes on with it" {
  tab = open_from("L", "IGHT", wins: 1)
  teach(tab, "N-")
  damage(tab, "season", "57", "60", is_heard: each(true, false))
  teach(tab, "R-")
  tab.reload()
  expect shown(tab, ".word") == "LIGHT NIGHT RIGHT" and journal_of(tab) == "1 STAND Lars 9 6 won"
}

test "two tabs that have lost the same night share the one that takes its place" {
  tab = open_from("CL", "AND", wins: 3)
  other = open_tab("/", browser: "other")
  other.store(:local, "season", saved(tab, "season"))
  teach(other, "B-")
  tab.store(:local, "season", saved(other, "season"), is_heard: each(true, false))
  teach(tab, "S-")
  expect shown(tab, ".word") == "HILL BILL SILL" and tab.is_visible("Morning 4")
  expect tab.is_visible("18 lessons left") and tab.count(css("[role=alert]")) == 0
}

// The season's results.

// Reloads with `ending` in place of the saved season's text from `start` on.
fn replace_the_end(tab: BrowserTab, start: Str, ending: Str) {
  text = saved(tab, "season")
  expect text.contains(start)
  tab.store(:local, "season", text.cut_text(start).0 + ending)
  tab.reload()
}

fn expect_morning_2_afresh(tab: BrowserTab) {
  expect tab.is_visible("Morning 2") and tab.is_visible("The Agiles")
  expect shown(tab, ".call") == "-IGHT L-" and tab.is_visible("20 lessons left")
  expect journal_of(tab) == "1 STAND Lars 36 6 won" and alerts(tab) == result_lost

  teach(tab, "N-")
  tab.reload()
  expect journal_of(tab) == "1 STAND Lars 36 6 won" and alerts(tab) == ""
}

test "damage at the end of an unsung night costs only that morning" {
  (start, ending) = each((`57}}`, `57x}`), (`"night":`, `"night":garbage}`))
  tab = open_after_a_win()
  replace_the_end(tab, start, ending)
  expect_morning_2_afresh(tab)
}

test "a season that's cut short in today's result keeps the earlier ones, and today's best" {
  tab = open_after_a_win()
  sing(tab)
  replace_the_end(tab, `,"theirs":12`, "")
  expect_morning_2_afresh(tab)
  expect best_of(tab, "LIGHT") == "2 No medal See"
}

test "a result whose name is misspelled isn't taken for an unsung morning" {
  tab = open_after_a_win()
  sing(tab)
  damage(tab, "season", `"today"`, `"todax"`)
  tab.reload()
  expect_morning_2_afresh(tab)
}

test "a season that's cut short between two results ends there, and keeps the later one's best" {
  tab = open_at_the_first_verdict()
  tab.click("Next morning")
  lose_a_morning(tab)
  replace_the_end(tab, `,{"opening":"LIGHT"`, "")
  expect best_of(tab, "LIGHT") == "1 No medal See"
  expect_morning_2_afresh(tab)
}

test "a season that's cut short in an earlier result starts afresh" {
  tab = open_after_a_win()
  replace_the_end(tab, `,"ours":36`, "")
  expect tab.is_visible("Morning 1") and journal_of(tab) == ""
  expect alerts(tab).starts_with("Your saved game couldn’t be read, so this is a new one.")
}

test "a player is told when their season can't be read" {
  tab = open_from("ST", "AND", wins: 3)
  text = saved(tab, "season")
  tab.store(
    :local,
    "season",
    each(text.replace("lar", "liar"), Text(text.cut(']').0.cut_last(',').0)),
  )
  tab.reload()
  expect tab.is_visible("Morning 1")
  expect alerts(tab)
    == "Your saved game couldn’t be read, so this is a new one. Your first move will replace it."
}

test "a damaged save keeps its season, or else the player is told and a copy is kept" {
  set_time_limit(120s)
  tab = open_from("ST", "AND", wins: 1)
  text = saved(tab, "season")
  night_at = text.cut_text(`,"night"`).0.size
  (is_cut_short, reloads) = (each(true, false), each(true, false))
  for at in 0..text.size by 12 {
    tab.store(:local, "season", text)
    tab.store(:local, "season.unread", none)
    expect tab.is_visible("Morning 2") and tab.count(css("[role=alert]")) == 0

    damaged: Text = if is_cut_short { "{text[..at]}" } else { "{text[..at]}7{text[at + 1..]}" }
    tab.store(:local, "season", damaged)
    if reloads { tab.reload() }

    // A tab that had read the game still has it. A 7 in a result may leave one that can be read.
    is_lost = tab.is_visible("Morning 1")
    is_night_lost = reloads and at >= night_at
    if not reloads or is_night_lost { expect not is_lost } else if is_cut_short { expect is_lost }
    expect tab.has_text(css(".desk"), "couldn’t be read") == (is_lost or is_night_lost)
    expect tab.has_text(css(".desk"), "Only the night was lost")
      == (is_night_lost and not is_cut_short)
    expect tab.has_text(css(".desk"), "any result were lost") == (is_night_lost and is_cut_short)

    teach(tab, "B-")
    expect not tab.has_text(css(".desk"), "couldn’t be read")
    expect tab.is_visible("Morning 2") != is_lost
    if is_lost or is_night_lost { expect tab.stored(:local, "season.unread") == damaged }
  }
}

// The songbook.

test "a damaged kept song costs only itself, and the page says so before it's replaced" {
  set_time_limit(120s)
  arrival = each("reload", "heard", "unheard")
  tab = open_with_gold()
  damage(tab, "songbook", `"UMP"]`, `"UMP`, is_heard: arrival == "heard")
  if arrival == "reload" { tab.reload() }
  if arrival == "unheard" { teach(tab, "N-") }
  expect alerts(tab)
    == "Your kept song from STAND couldn’t be read, and was lost. Its score stands."
  expect best_of(tab, "STAND") == "72 Gold Not kept"
  expect_the_morning(tab)

  teach(tab, "N-")
  tab.reload()
  expect alerts(tab) == "" and best_of(tab, "STAND") == "72 Gold Not kept"
}

test "a kept song that doesn't match its score is lost with it, and the one that it beat is back" {
  tab = open_at_a_better_practice()
  for button in ["Back to the morning", "Next morning"] { tab.click(button) }
  damage(tab, "songbook", `"score":42`, `"score":48`)
  tab.reload()
  expect alerts(tab)
    == "A kept song from STAND didn’t match its score, so it was lost, and your best may be lower."
  expect best_of(tab, "STAND") == "36 Bronze See"
  see_the_kept_song(tab)
  expect tab.count(css("dialog .word")) == 36
  tab.click("Close")

  teach(tab, "B-")
  expect alerts(tab) == ""
  tab.reload()
  expect alerts(tab) == ""
}

test "a press that finds a loss does nothing, and a full song still says that it's full" {
  set_time_limit(120s)
  tab = open_a_full_practice()
  tab.store(:local, "songbook", "?", is_heard: false)
  is_lesson = each(true, false)
  if is_lesson { teach(tab, "-UNG") } else { tab.click("Set -UMP aside") }
  expect shown(tab, ".remarks p")
    .starts_with(if is_lesson { "The song is full" } else { "Another tab" })
  expect alerts(tab).starts_with("Part of your songbook couldn’t be read")
  expect progress(tab) == "72 with 20 lessons left" and saved(tab, "songbook") == "?"
}

test "a songbook that can't be read at all starts again from the results" {
  set_time_limit(120s)
  tab = open_with_gold()
  tab.store(:local, "songbook", "?")
  tab.reload()
  expect alerts(tab).starts_with("Part of your songbook couldn’t be read")
  expect best_of(tab, "STAND") == "36 Bronze Not kept"
  expect_the_morning(tab)
}

test "a song outlasts the night that it was sung in, even if that's damaged at once" {
  tab = open_tab("/")
  teach(tab, "B-")
  sing(tab)
  (key, from) =
    each(("season", `"minutes_left":57`), ("season", `"earlier"`), ("songbook", `"AND"`))
  damage(tab, key, from, "?")
  tab.reload()
  expect best_of(tab, "STAND") == "2 No medal See" and not alerts(tab).contains("song")
}

// The practice.

test "a damaged night doesn't cost the songbook, and a damaged practice costs only itself" {
  set_time_limit(120s)
  spoiled = each(`"minutes_left":60`, `"minutes_left`)
  tab = open_with_gold()
  damage(tab, "season", `"minutes_left":57`, spoiled)
  tab.reload()
  expect tab.is_visible("Morning 2") and tab.is_visible("20 lessons left")
  see_the_kept_song(tab)
  expect tab.count(css("dialog .word")) == 72
  tab.click("Close")

  teach(tab, "B-")
  book = tab.stored(:local, "songbook")
  start_practice(tab, "STAND")
  teach(tab, "R-")
  damage(tab, "practice", `"minutes_left":57`, spoiled)
  tab.reload()
  expect alerts(tab) == practice_lost and best_of(tab, "STAND") == "72 Gold See"
  expect_the_morning(tab)

  teach(tab, "N-")
  tab.reload()
  expect alerts(tab) == "" and tab.stored(:local, "songbook") == book
}

test "a practice is dropped if a damaged night brings on the morning with its opening" {
  tab = open_from("S", "ING", wins: 13)
  teach(tab, "B-")
  sing(tab)
  start_practice(tab, "STAND")
  damage(tab, "season", `"minutes_left":57`, `"minutes_left":60`)
  tab.reload()
  expect tab.is_visible("Morning 15") and alerts(tab).ends_with(practice_lost)
  sing(tab)
  expect tab.is_visible("Morning 15") and alerts(tab) == ""
}

test "a damaged practice that built on a song costs neither that song nor the morning" {
  set_time_limit(120s)
  (from, to) = each((`"minutes_left":57`, `"minutes_left":60`), (`"carried":20`, `"carried`))
  tab = open_with_gold()
  build_on_the_kept_song(tab)
  tab.click("Set L- aside")
  teach(tab, "B-")
  damage(tab, "practice", from, to)
  tab.reload()
  expect alerts(tab) == practice_lost and best_of(tab, "STAND") == "72 Gold See"
  expect_the_morning(tab)
}

test "if all three saves are damaged, the page tells of each loss in turn" {
  tab = open_at_a_better_practice()
  for key in ["season", "songbook", "practice"] { tab.store(:local, key, "?") }
  tab.reload()
  expect tab.texts(css("[role=alert]")) == [
    "Your saved game couldn’t be read, so this is a new one. Your first move will replace it.",
    practice_lost,
    "Part of your songbook couldn’t be read, so a song or a score from practice may have been lost.",
  ]
}
