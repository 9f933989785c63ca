import test_tabs { css, open_tab, wait }
import ./grid_scrolling { Grids }
import ./helpers { Ear, NoStrays, StillGrids, heard, shown, teach }
import ./openings
import ./save_helpers { open_from }
import ./speaker { Speaker }
import ./stray_presses { Clicks }
import ./word_list

with test_tabs, Speaker = Ear {}, Grids = StillGrids {}, Clicks = NoStrays {}

test "the journal has each morning's scores" {
  tab = open_tab("/")
  tab.click("Journal")
  expect tab.is_visible("Sing at sunrise to make the first entry.")
  tab.click("Close")

  teach(tab, "B- S- R- -ING")
  for button in [
    "Sing at sunrise", "Skip to the end", "Next morning", "Sing at sunrise", "Sing anyway",
    "Skip to the end",
  ] {
    tab.click(button)
  }

  expect shown(tab, ".beaten .title") == "Lars" and shown(tab, ".current .title") == "Agiles"
  tab.click("Journal")
  expect shown(tab, "dialog td").trim() == "1 STAND Lars 8 6 won 2 LIGHT Agiles 1 12 lost"
  expect tab.is_visible("Your best score is 8, on morning 1.")
}

test "a good player can outsing the whole valley" {
  set_time_limit(120s)
  tab = open_tab("/")
  for morning in 0..6 {
    if morning > 0 { tab.click("Next morning") }
    expect not tab.has_text(css(".desk"), "gold medal for each opening")
    song = neighbors.rehearse(openings.after(morning), 11)
    for letters in song.beginnings[1..] { teach(tab, "{letters}-") }
    for letters in song.endings[1..] { teach(tab, "-{letters}") }
    tab.click("Sing at sunrise")
    tab.click("Skip to the end")
  }

  expect tab.is_visible("The whole valley is yours!")
  expect shown(tab, ".beaten .title") == "Lars Agiles Silveries Hoolocks Cresteds Siamangs"
  expect tab.has_text(css(".verdict"), "go for the medals in your songbook")
  tab.click("Next morning")
  expect tab.has_text(css(".desk"), "gold medal for each opening")
}

test "on every opening, the neighbors are given a point for each word that they're heard to sing" {
  set_time_limit(120s)
  tab = open_from("ST", "AND", wins: 5)
  for _ in 0..=openings.all.size {
    so_far = heard(side: :theirs).size
    for button in ["Sing at sunrise", "Sing anyway"] { tab.click(button) }
    wait(2m)
    words = heard(side: :theirs)[so_far..].replace("- -", "").words().list().map(word => Text(word))
    expect words == tab.texts(css(".theirs .word")) and words.all(word => word_list.has(word))
    expect words[0] == shown(tab, ".ours .word")

    score = Set.of(words).size
    expect shown(tab, ".score b") == "1 {score}"
    expect shown(tab, ".verdict p").starts_with("1 word to {score}.")
    tab.click("Next morning")
  }

  tab.click("Journal")
  expect tab.texts(css("dialog tr")).has("12 PEAK Siamangs 1 35 lost")
}

test "the journal's page size can be changed back after every morning has fitted on one page" {
  tab = open_from("ST", "AND", wins: 30)
  tab.click("Journal")
  for (size, rows) in [("50", 30), ("10", 10), ("100", 30), ("25", 25)] {
    tab.type("Rows per page", size)
    expect tab.count(css("dialog tbody tr")) == rows
  }
}
