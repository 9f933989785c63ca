import test_tabs { BoundingBox, BrowserTab, becomes_true, css, open_tab, wait }
import ./helpers { Ear, shown, sing, teach }
import ./save_helpers { open_from }
import ./speaker { Speaker }

with test_tabs, Speaker = Ear {}

// Whether all of a box is between its grid's edges, and to the right of the beginnings.
fn is_in_view(tab: BrowserTab, grid: Str, box: BoundingBox) -> Bool {
  edges = tab.bounding_box(css(grid))
  beginnings = tab.bounding_boxes(css("{grid} tbody th"))
  beginnings.all(tile => edges.x <= tile.x and tile.x + tile.width <= box.x)
    and box.x + box.width <= edges.x + edges.width
}

fn shows_word(tab: BrowserTab, spelling: Str) -> Bool {
  is_in_view(tab, ".scroller.ours", tab.bounding_box(css(".ours td", showing: spelling)))
}

fn shows_column(tab: BrowserTab, ending: Str) -> Bool {
  is_in_view(tab, ".scroller.ours", tab.bounding_box(css(".ours thead th", text: ending)))
}

const wide_song = "B- -ILL -ACK -UNK -AY -AG -ASH -AKE -OW -ALL"

test "a wide grid scrolls to a new ending's column, and to a new call's red pairing" {
  set_time_limit(120s)
  tab = open_tab("/")
  tab.resize(each(1280, 390), 800)
  teach(tab, wide_song)
  wait(5s)
  expect shown(tab, ".score.ours b") == "20" and shows_column(tab, "-ALL")
  expect shows_word(tab, "STALL") and shows_word(tab, "BALL")
  teach(tab, "-EW")
  wait(5s)
  expect shown(tab, ".silence s") == "BEW" and shows_word(tab, "BEW")

  tab.click("Give up -EW")
  tab.scroll_by(css(".scroller"), -2000.0, 0.0)
  wait(1s)
  expect shows_column(tab, "-AND") and not shows_column(tab, "-ALL")
  teach(tab, "S-")
  wait(15s)
  expect shown(tab, ".silence s") == "SALL" and shows_word(tab, "SALL")
  expect tab.is_focused("Kiri sings beginnings")
}

test "on a phone, the concert scrolls to the far end of the grid and back" {
  set_time_limit(120s)
  tab = open_tab("/")
  tab.resize(390, 800)
  teach(tab, "{wide_song} S-")
  tab.click("Give up S-")

  // Scrolling brings the next button to the same place, where a quick press would be a stray one.
  wait(1s)
  tab.click("Sing at sunrise")
  for word in ["STALL", "BAND"] {
    expect becomes_true(20s, () => shown(tab, ".ours .sounding") == word)
    expect shows_word(tab, word)
  }
}

// Presses Enter on a control while the grid is at one end, and expects to be shown this column.
fn expect_scroll(tab: BrowserTab, from: F64, control: Str, ending: Str) {
  tab.scroll_by(css(".scroller"), from, 0.0)
  wait(500ms)
  tab.focus(control)
  page = tab.bounding_box(css("main"))
  tab.press("enter")
  wait(500ms)
  expect shows_column(tab, ending)
  expect (tab.bounding_box(css("main")).x, tab.bounding_box(css("main")).y) == (page.x, page.y)

  // A call that's brought back takes its button with it.
  expect tab.is_focused(if control.starts_with("Bring") { css(".aside") } else { Text(control) })
}

test "however a call comes, and wherever the grid was, only the grid moves to show it" {
  set_time_limit(120s)
  (width, from, is_muted) = each((340, -2000.0, true), (390, 2000.0, false), (900, -2000.0, false))
  tab = open_tab("/")
  tab.resize(width, 800)
  if is_muted { tab.click("Mute") }
  teach(tab, "B- -ILL -ACK -UNK -AY -AG -ASH -AKE")
  expect_scroll(tab, from, "Let Mali improvise, for 3 lessons", "-ALE")

  // CL- first fails with the first ending, L- with the second and R- with the fourth.
  for (call, ending) in [("CL-", "-AND"), ("L-", "-ILL"), ("R-", "-UNK"), ("-AUGHT", "-AUGHT")] {
    field = if call.starts_with("-") { "Mali sings endings" } else { "Kiri sings beginnings" }
    tab.type(field, call)
    expect_scroll(tab, from, field, ending)
    tab.click("Give up {call}")
    expect_scroll(tab, from, "Bring back {call}", ending)
    tab.click("Give up {call}")
  }

  // A call that's brought back has its old place in the grid.
  tab.click("Set -ILL aside")
  expect_scroll(tab, from, "Bring back -ILL", "-ILL")
}

test "every pairing of a concert is in view in its own grid while it's sung" {
  set_time_limit(120s)
  tab = open_from("ST", "AND", wins: 5)
  tab.resize(340, 700)
  teach(tab, "-ILL -ACK -UNK -AY -EW")
  for button in ["Mute", "Sing at sunrise", "Sing anyway"] { tab.click(button) }
  wait(100ms)
  top = tab.bounding_box(css("main")).y
  expect tab.overflows_horizontally(css(".scroller.theirs"))

  // These are the player's verse and the neighbors' first two, which start again from the left.
  endings = tab.texts(css(".theirs thead th"))
  turns = tab.texts(css(".ours .word")).map(word => (".scroller.ours", word))
    + tab.texts(css(".theirs .word"))[..2 * endings.size].map(word => (".scroller.theirs", word))
  for (grid, word) in turns {
    expect becomes_true(2s, () => shown(tab, "{grid} .sounding") == word)
    expect is_in_view(tab, grid, tab.bounding_box(css(".sounding")))
    expect tab.bounding_box(css("main")).y == top
  }
}

test "a kept song's grid follows the song as it's played" {
  set_time_limit(120s)
  tab = open_tab("/")
  tab.resize(390, 800)
  teach(tab, wide_song)
  sing(tab)
  for button in ["Songbook", "See your song from STAND", "Play"] { tab.click(button) }
  for word in ["STALL", "BAND"] {
    expect becomes_true(20s, () => shown(tab, ".sounding") == word)
    expect is_in_view(tab, ".scroller.kept", tab.bounding_box(css(".sounding")))
  }

  expect not tab.overflows_horizontally(css("dialog, .pages"))
}

test "the corner above the beginnings stays empty while the endings scroll" {
  set_time_limit(120s)
  tab = open_tab("/")
  tab.resize(each(1280, 390), 800)
  teach(tab, wide_song)
  wait(5s)
  corner = tab.bounding_box(css("thead td"))
  beginning = tab.bounding_boxes(css("tbody th"))[0]
  expect tab.bounding_boxes(css("thead th")).any(ending => ending.overlaps(corner))
  expect (corner.x, corner.width) == (beginning.x, beginning.width)

  // This fails if anything is drawn over the corner at that point.
  for x in 1..10 {
    for y in [1.0, corner.height / 2.0] {
      tab.point_at(css("thead td"), corner.width * F64(x) / 10.0, y)
    }
  }
}
