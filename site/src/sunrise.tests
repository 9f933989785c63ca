import test_tabs { BrowserTab, becomes_true, css, open_tab, wait }
import ./grid_scrolling { Grids }
import ./helpers {
  Ear, NoStrays, StillGrids, best_of, build, heard, shown, sing, start_practice, teach,
}
import ./save_helpers { damage, open_from }
import ./speaker { Speaker }
import ./stray_presses { Clicks }

with test_tabs, Speaker = Ear {}, Grids = StillGrids {}, Clicks = NoStrays {}

test "both whole repertoires are sung, and a win brings on the next pair" {
  tab = open_tab("/")
  tab.click("Mute")
  teach(tab, "B- S- R- -ING")
  expect shown(tab, ".clock b, .clock small") == "5:12 a.m. 16 lessons left"
  expect shown(tab, ".score b, .score small") == "8 4 × 2, all words 6 words to beat"
  tab.click("Mute")
  tab.click("Sing at sunrise")
  expect shown(tab, ".score b") == "0 0"
  expect becomes_true(10s, () => shown(tab, ".score b") == "2 1")
  expect shown(tab, ".ours .word:not(.unsung)") == "STAND STING"
  expect shown(tab, ".sounding") == "STAND" and shown(tab, ".theirs .bubble") == "ST AND"

  wait(1m)
  expect heard() == "ST- -AND ST- -ING B- -AND B- -ING S- -AND S- -ING R- -AND R- -ING"
  expect heard(side: :theirs).replace("- -", "") == shown(tab, ".theirs .word")
  expect tab.count(css(".theirs .word")) == 6 and tab.count(css(".ours .proud")) == 2
  expect tab.is_visible("You outsang the Lars!")
  expect tab.is_visible("8 words to 6. The Agiles heard that, and they know more calls.")

  tab.click("Next morning")
  expect tab.is_visible("Morning 2") and tab.is_visible("The Agiles")
  expect shown(tab, ".word") == "LIGHT" and tab.is_visible("12 more words to win.")
}

test "a flawed song is sung only after a warning, and scores nothing" {
  tab = open_tab("/")
  teach(tab, "B- S- R- -ING CL-")
  expect tab.is_visible("1 silence")
  tab.click("Sing at sunrise")
  tab.click("Keep rehearsing")
  tab.click("Sing at sunrise")
  tab.click("Sing anyway")
  tab.click("Skip to the end")
  expect tab.is_visible("The Lars keep their tree") and shown(tab, ".score b") == "0 6"
  wait(1m)
  expect heard(side: :theirs) == ""
}

test "neither a reload nor an encore changes the result" {
  tab = open_tab("/")
  teach(tab, "B- S- -ING")
  tab.click("Sing at sunrise")
  tab.click("Sing anyway")
  tab.reload()
  expect tab.is_visible("A dead heat") and tab.count(css(".remove")) == 0
  tab.click("Encore")
  expect tab.is_visible("The sun is up")
  wait(1m)
  tab.click("Next morning")
  expect tab.is_visible("Morning 2") and tab.is_visible("The Lars")
}

test "when the night runs out, calls can still be set aside" {
  tab = open_tab("/")
  teach(
    tab,
    "-AB -ACK -AFF -AG -AGE -AIN -AIR -AKE -ALE -ALK -ALL -AMP -AR -ARE -ART -ATE -AY -EM -EP",
  )
  expect tab.is_visible("1 lesson left")
  teach(tab, "-ZZ")
  expect tab.is_visible("6:00 a.m.")
    and tab.is_disabled("Teach Kiri")
    and tab.is_disabled("Teach Mali")
  tab.click("Give up -ZZ")
  expect shown(tab, ".score b") == "20 6"
}

test "after the concert, a call of the neighbors' is sung in their voices" {
  tab = open_tab("/")
  for button in ["Sing at sunrise", "Sing anyway", "Skip to the end"] { tab.click(button) }
  tab.click(css(".theirs .call", text: "ST-"))
  wait(5s)
  expect heard(side: :theirs) == "ST- -AND ST- -OW"
}

// Opens a morning whose songs now score 8 and 6, but were recorded under another word list.
fn open_with_result(ours: Int, theirs: Int) -> BrowserTab {
  tab = open_tab("/")
  teach(tab, "B- S- R- -ING")
  tab.click("Sing at sunrise")
  damage(tab, "season", `"ours":8,"theirs":6`, "\"ours\":{ours},\"theirs\":{theirs}")
  tab.reload()
  tab
}

test "a song that lost for a word that's since been listed has its result explained" {
  tab = open_with_result(0, 6)
  expect tab.is_visible("The Lars keep their tree") and shown(tab, ".score b") == "8 6"
  expect tab.has_text(css(".verdict"), "The word list has changed")
}

test "the scoreboard agrees with the recorded result, or else the page gives that and says why" {
  (ours, theirs) = (each(0, 6, 8), each(4, 6, 9))
  tab = open_with_result(ours, theirs)
  agrees = shown(tab, ".score b") == "{ours} {theirs}"
  expect tab.has_text(css(".verdict"), "The word list has changed") != agrees
  expect agrees or tab.has_text(css(".verdict"), "The result stands at {ours} to {theirs},")
}

test "a practice that scored nothing for a word that's since been listed keeps its result" {
  tab = open_tab("/")
  sing(tab)
  start_practice(tab, "STAND")
  teach(tab, "CL-")
  sing(tab)
  damage(tab, "practice", `"CL"`, `"BL"`)
  tab.reload()
  expect shown(tab, ".score.ours b") == "2" and shown(tab, ".verdict h2") == "0 words in practice"
  expect tab.is_visible(
    "The word list has changed since this was sung, and the grid follows the new list."
  )
  expect tab.count(css(".hints")) == 0 and not tab.is_visible(build)
  expect best_of(tab, "STAND") == "1 No medal See"
}

test "the ladder doesn't tick a win until the verdict" {
  tab = open_tab("/")
  teach(tab, "B- -ILL -ACK -UNK")
  tab.click("Sing at sunrise")
  wait(2s)
  expect tab.count(css(".beaten, ol svg")) == 0 and not tab.has_text(css("ol"), "outsung")
  match each("skip", "reload", "listen") {
    "skip" => tab.click("Skip to the end")
    "reload" => tab.reload()
    else => wait(1m)
  }

  expect shown(tab, ".beaten .title") == "Lars" and tab.count(css("ol svg")) == 1
  expect tab.has_text(css("ol"), "outsung")
}

// Returns what the page and its journal show at the concert's start, if this result was recorded.
fn start_of_concert(ours: Int, theirs: Int) -> Text {
  tab = open_with_result(ours, theirs)
  tab.click("Encore")
  page = "{tab.screen()} {tab.count(css(".won, .beaten, .proud, .glum"))}"
  tab.click("Journal")
  journal = shown(tab, "dialog")
  tab.store(:local, "season", none)
  tab.close()
  page + journal
}

test "nothing that's shown during a concert depends on who has won it" {
  (ours, theirs) = each((8, 6), (6, 6))
  expect start_of_concert(ours, theirs) == start_of_concert(4, 6)
}

test "earlier wins stay in the ladder and the journal during a concert" {
  tab = open_from("ST", "AND", wins: 1)
  for button in ["Sing at sunrise", "Sing anyway", "Journal"] { tab.click(button) }
  expect tab.count(css(".beaten")) == 1 and shown(tab, "dialog td").trim() == "1 STAND Lars 9 6 won"
  wait(1m)
  expect shown(tab, "dialog td").trim() == "1 STAND Lars 9 6 won 2 STAND Agiles 1 12 lost"
}
