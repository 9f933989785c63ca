import test_tabs { css, open_tab, wait }
import ./helpers { Ear, NoStrays, StillGrids, progress, shown, sing, start_practice, teach }
import ./save_helpers { open_from }

with test_tabs, Speaker = Ear {}, Grids = StillGrids {}, Clicks = NoStrays {}

test "calls that fit fill the grid with words, and each is a point" {
  tab = open_tab("/")
  expect shown(tab, ".word") == "STAND" and shown(tab, ".score.ours b") == "1"
  teach(tab, "b- -ing br-")
  expect shown(tab, ".call") == "-AND -ING ST- B- BR-"
  expect shown(tab, ".word") == "STAND STING BAND BING BRAND BRING"
  expect shown(tab, ".remarks p") == "BR- fits: BRAND and BRING."
  expect shown(tab, ".score.ours b") == "6"
}

test "a clash names and marks exactly the calls that it fails with" {
  tab = open_tab("/")
  teach(tab, "B- H- GR- L- -ILT")
  expect shown(tab, ".remarks p")
    == "-ILT clashes with B- and GR-: BILT and GRILT aren’t in the word list."
  expect shown(tab, ".silence s") == "BILT GRILT"
  expect shown(tab, ".clashing .call") == "-ILT B- GR-"
  expect shown(tab, ".score.ours b") == "0"
}

test "either side of a clash can be given up, and brought back" {
  tab = open_tab("/")
  teach(tab, "B- H- GR- L- -ILT")
  tab.click("Give up -ILT")
  expect shown(tab, ".word") == "STAND BAND HAND GRAND LAND" and shown(tab, ".score.ours b") == "5"
  tab.click("Bring back -ILT")
  tab.click("Keep it, and give up B- and GR-")
  expect shown(tab, ".remarks p") == "-ILT fits: STILT, HILT and LILT."
  expect shown(tab, ".aside button") == "B- GR-" and shown(tab, ".score.ours b") == "6"
}

test "the opening word's calls can't be given up" {
  tab = open_tab("/")
  teach(tab, "-ING CL-")
  expect shown(tab, ".remarks p") == "CL- clashes with -AND: CLAND isn’t in the word list."
  expect shown(tab, ".remarks button") == "Give up CL-"
  expect not tab.is_visible("Set -AND aside")
  tab.click("Set -ING aside")
  expect shown(tab, ".call") == "-AND ST- CL-"
}

test "a slip is explained, and stays in its field to be mended" {
  tab = open_tab("/")
  teach(tab, "b4")
  expect shown(tab, ".remarks p") == "A call is 1 to 5 letters, from A to Z. That took no time."
  expect tab.value("Kiri sings beginnings") == "b4"
  teach(tab, "st")
  expect shown(tab, ".remarks p") == "Kiri already knows ST-. That took no time."
  teach(tab, "b")
  expect tab.value("Kiri sings beginnings") == ""
}

test "the example in the help scores what it says" {
  tab = open_tab("/")
  tab.click("How to play")
  tab.click("Got it")
  for (written, score) in [("B- -ILL", "4"), ("H-", "6"), ("CL-", "0")] {
    teach(tab, written)
    expect shown(tab, ".score.ours b") == score
  }
}

test "the first morning in README.md goes as it says" {
  tab = open_tab("/")
  expect shown(tab, ".ours .word") == "STAND"
    and shown(tab, ".score.theirs") == "The Lars 6 words to beat"
  for (field, typed, words, score) in [
    ("Kiri sings beginnings", "B", "STAND BAND", "2"),
    ("Mali sings endings", "ING", "STAND STING BAND BING", "4"),
    ("Kiri sings beginnings", "CL", "STAND STING BAND BING CLING", "0"),
  ] {
    tab.type(field, typed)
    tab.press_in(field, "enter")
    expect shown(tab, ".word") == words and shown(tab, ".score.ours b") == score
  }

  expect shown(tab, ".clash") == "CL- clashes with -AND: CLAND isn’t in the word list."
  tab.click("Give up CL-")
  expect shown(tab, ".score.ours b") == "4"
  teach(tab, "S R")
  expect progress(tab) == "8 with 15 lessons left"
  tab.click("Sing at sunrise")
  wait(1m)
  expect tab.is_visible("You outsang the Lars!")
}

test "the help explains the songbook, the hints, practice and building on a song" {
  tab = open_tab("/")
  tab.click("How to play")
  for topic in [
    "perfect score",
    "bronze",
    "most in the way",
    "Practice an opening",
    "Build on this song",
    "A song is full at 22 calls",
  ] {
    expect tab.has_text(css("dialog"), topic)
  }
}

test "a clash that was left is brought up again, after the next is mended or a reload" {
  tab = open_tab("/")
  teach(tab, "CL- Z-")
  if each(true, false) { tab.reload() }
  tab.click("Give up Z-")
  expect shown(tab, ".remarks b") == "CL- clashes with -AND:"
}

test "random clicking and typing breaks nothing" {
  set_time_limit(120s)
  tab = open_tab("/")
  teach(tab, "B- -ING CL-")
  tab.run_random_steps(80)
}

test "random clicking and typing in a practice breaks nothing" {
  set_time_limit(120s)
  tab = open_tab("/")
  teach(tab, "B- -ING")
  sing(tab)
  start_practice(tab, "STAND")
  tab.run_random_steps(80)
}

test "a wide grid scrolls by itself on a phone, before and after sunrise" {
  tab = open_tab("/")
  tab.resize(340, 700)
  teach(tab, "-ING -ILL -ACK -UNG -OCK -ANK -OUGHT B-")
  expect tab.overflows_horizontally(css(".scroller"))
    and not tab.overflows_horizontally(css("html"))
  tab.click("Sing at sunrise")
  tab.click("Sing anyway")
  expect not tab.overflows_horizontally(css("html"))
}

test "a clash that's heard from the opening's side offers only the other side to give up" {
  tab = open_tab("/")
  teach(tab, "CL- B- Z-")
  tab.click("Hear -AND")
  expect shown(tab, ".remarks b") == "-AND clashes with CL- and Z-:"
  expect shown(tab, ".remarks button") == "Keep it, and give up CL- and Z-"
}

test "a second Enter doesn't wipe out what the new call clashes with" {
  tab = open_tab("/")
  teach(tab, "CL-")
  tab.press("enter")
  expect shown(tab, ".remarks b") == "CL- clashes with -AND:" and tab.is_visible("Give up CL-")
}

test "a clash is still spelled out after a call that fits" {
  tab = open_tab("/")
  teach(tab, "CL-")
  tab.click("Hear ST-")
  expect shown(tab, ".remarks b") == "ST- fits: CL- clashes with -AND:"
}

test "on a small phone, the help opens at its first rule" {
  tab = open_tab("/")
  tab.resize(375, 553)
  tab.click("How to play")
  expect tab.bounding_box(css("dialog h2")).y >= tab.bounding_box(css("dialog")).y
}

test "every dialog opens at its top, however short the window" {
  set_time_limit(120s)
  tab = open_from("ST", "AND", wins: each(0, 30))
  for (width, height) in [(340, 480), (740, 300), (1280, 800)] {
    tab.resize(width, height)
    for button in ["How to play", "Journal", "Songbook", "Sing at sunrise"] {
      tab.click(button)
      wait(1s)
      expect tab.bounding_box(css("dialog h2")).y >= tab.bounding_box(css("dialog")).y
      tab.press("escape")
      wait(1s)
    }
  }
}
