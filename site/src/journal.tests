import test_tabs { BrowserTab, css, open_tab, wait }
import ./grid_scrolling { Grids }
import ./helpers { Ear, NoStrays, StillGrids, heard, journal_of, shown, teach }
import ./openings
import ./save_helpers { damage, open_from, saved }
import ./speaker { Speaker }
import ./stray_presses { Clicks }
import ./word_list

with test_tabs, Speaker = Ear {}, Grids = StillGrids {}, Clicks = NoStrays {}

test "the journal has each morning's scores" {
  tab = open_tab("/")
  tab.click("Journal")
  expect tab.is_visible("Sing at sunrise to make the first entry.")
  tab.click("Close")

  teach(tab, "B- S- R- -ING")
  for button in [
    "Sing at sunrise", "Skip to the end", "Next morning", "Sing at sunrise", "Sing anyway",
    "Skip to the end",
  ] {
    tab.click(button)
  }

  expect shown(tab, ".beaten .title") == "Lars" and shown(tab, ".current .title") == "Agiles"
  tab.click("Journal")
  expect shown(tab, "dialog td").trim() == "1 STAND Lars 8 6 won 2 LIGHT Agiles 1 12 lost"
  expect tab.is_visible("Your best score is 8, on morning 1.")
}

test "a good player can outsing the whole valley" {
  set_time_limit(120s)
  tab = open_tab("/")
  for morning in 0..6 {
    if morning > 0 { tab.click("Next morning") }
    expect not tab.has_text(css(".desk"), "gold medal for each opening")
    song = neighbors.rehearse(openings.after(morning), 11)
    for letters in song.beginnings[1..] { teach(tab, "{letters}-") }
    for letters in song.endings[1..] { teach(tab, "-{letters}") }
    tab.click("Sing at sunrise")
    tab.click("Skip to the end")
  }

  expect tab.is_visible("The whole valley is yours!")
  expect shown(tab, ".beaten .title") == "Lars Agiles Silveries Hoolocks Cresteds Siamangs"
  expect tab.has_text(css(".verdict"), "go for the medals in your songbook")
  tab.click("Next morning")
  expect tab.has_text(css(".desk"), "gold medal for each opening")
}

test "on every opening, the neighbors are given a point for each word that they're heard to sing" {
  set_time_limit(120s)
  tab = open_from("ST", "AND", wins: 5)
  for _ in 0..=openings.all.size {
    so_far = heard(side: :theirs).size
    for button in ["Sing at sunrise", "Sing anyway"] { tab.click(button) }
    wait(2m)
    words = heard(side: :theirs)[so_far..].replace("- -", "").words().list().map(word => Text(word))
    expect words == tab.texts(css(".theirs .word")) and words.all(word => word_list.has(word))
    expect words[0] == shown(tab, ".ours .word")

    score = Set.of(words).size
    expect shown(tab, ".score b") == "1 {score}"
    expect shown(tab, ".verdict p").starts_with("1 word to {score}.")
    tab.click("Next morning")
  }

  tab.click("Journal")
  expect tab.texts(css("dialog tr")).has("12 PEAK Siamangs 1 35 lost")
}

test "the journal's page size can be changed back after every morning has fitted on one page" {
  tab = open_from("ST", "AND", wins: 30)
  tab.click("Journal")
  for (size, rows) in [("50", 30), ("10", 10), ("100", 30), ("25", 25)] {
    tab.type("Rows per page", size)
    expect tab.count(css("dialog tbody tr")) == rows
  }
}

const night_lost = "Only the night was lost"

test "an unsung night that can't be read starts again, and the journal and ladder are kept" {
  tab = open_from("CL", "AND", wins: 3)
  damaged = saved(tab, "season")
  expect tab.is_visible("Morning 4") and shown(tab, ".call") == "-ILL H-"
  expect tab.is_visible("20 lessons left")
  expect shown(tab, ".score.theirs") == "The Hoolocks 25 words to beat"
  expect journal_of(tab) == "1 STAND Lars 9 6 won 2 STAND Lars 9 6 won 3 STAND Lars 9 6 won"
  expect shown(tab, ".beaten .title") == "Lars" and shown(tab, ".current .title") == "Hoolocks"
  expect tab.has_text(css("[role=alert]"), night_lost)

  teach(tab, "B-")
  tab.reload()
  expect tab.is_visible("Morning 4") and shown(tab, ".score.ours b") == "2"
  expect tab.stored(:local, "season.unread") == damaged and tab.count(css("[role=alert]")) == 0
}

test "a sung night that can't be read keeps its result, and the next morning starts" {
  tab = open_tab("/")
  teach(tab, "B- -ILL -ACK -UNK")
  tab.click("Sing at sunrise")
  damage(tab, "season", `"minutes_left":48`, `"minutes_left":60`)
  tab.reload()
  expect tab.is_visible("Morning 2") and shown(tab, ".call") == "-IGHT L-"
  expect shown(tab, ".score.theirs") == "The Agiles 12 words to beat"
  expect journal_of(tab) == "1 STAND Lars 8 6 won" and tab.has_text(css("[role=alert]"), night_lost)
}

// A tab may come to a damaged save afresh, or while it shows an older game, and hear of it or not.
type Arrival = reload | heard | unheard

// Returns nights that can't be read: some aren't nights, some break a rule, and some aren't JSON.
fn spoiled(night: Str) -> List<Text> {
  var nights: List<Text> = ["null", "7", `{}`, night.replace("57", "60"), night.replace("L", "Z")]
  for at in 0..night.size - 1 by 25 { nights.push(night[..at] + `\?` + night[at + 1..]) }
  nights
}

test "however the night is damaged, every result is kept, and no morning is sung twice" {
  set_time_limit(120s)
  (is_sung, arrival) = (each(false, true), Arrival.all[each(0..Arrival.all.size)])
  tab = open_tab("/")
  teach(tab, "B- -ILL -ACK -UNK")
  older = saved(tab, "season")
  for button in ["Sing at sunrise", "Skip to the end", "Next morning"] { tab.click(button) }
  teach(tab, "N-")
  unsung = saved(tab, "season")
  night = unsung[..unsung.size - 1].cut_text(`"night":`).1 else panic("no night was saved")
  if is_sung {
    for button in ["Sing at sunrise", "Sing anyway", "Skip to the end"] { tab.click(button) }
  }

  (whole, results) = (saved(tab, "season"), journal_of(tab))
  (morning, calls) = if is_sung { ("Morning 3", "-ING SW-") } else { ("Morning 2", "-IGHT L-") }
  for other_night in spoiled(night) {
    damaged = whole.replace(night, other_night)
    tab.store(:local, "season", older)
    tab.store(:local, "season.unread", none)
    tab.store(:local, "season", damaged, is_heard: arrival == :heard)
    if arrival == :reload { tab.reload() }
    if arrival == :unheard { teach(tab, "S-") }
    expect tab.is_visible(morning) and shown(tab, ".call") == calls
    expect tab.is_visible("20 lessons left") and tab.has_text(css(".desk"), night_lost)

    teach(tab, "R-")
    expect not tab.has_text(css(".desk"), night_lost)
    tab.reload()
    expect journal_of(tab) == results and tab.is_visible("19 lessons left")
    expect tab.stored(:local, "season.unread") == damaged
  }
}

test "a tab that had read the night before it was damaged goes on with it" {
  tab = open_from("L", "IGHT", wins: 1)
  teach(tab, "N-")
  damage(tab, "season", "57", "60", is_heard: each(true, false))
  teach(tab, "R-")
  tab.reload()
  expect shown(tab, ".word") == "LIGHT NIGHT RIGHT" and journal_of(tab) == "1 STAND Lars 9 6 won"
}

test "two tabs that have lost the same night share the one that takes its place" {
  tab = open_from("CL", "AND", wins: 3)
  other = open_tab("/", browser: "other")
  other.store(:local, "season", saved(tab, "season"))
  teach(other, "B-")
  tab.store(:local, "season", saved(other, "season"), is_heard: each(true, false))
  teach(tab, "S-")
  expect shown(tab, ".word") == "HILL BILL SILL" and tab.is_visible("Morning 4")
  expect tab.is_visible("18 lessons left") and tab.count(css("[role=alert]")) == 0
}
