// The whole night's page, against a plain model that shares only the word list with it.
import test_tabs { BoundingBox, BrowserTab, becomes_true, css, open_tab, wait }
import ./helpers { Ear, open_from, shown, teach }
import ./speaker { Speaker }
import ./word_list

with test_tabs, Speaker = Ear {}

// Most of these fit each other, and some clash with one partner or with several.
const choices: List<Text> = ["ST-", "B-", "S-", "H-", "CL-", "-AND", "-ING", "-ILL", "-ILT", "-ST"]

type Choice = Int where 0 <= it < choices.size
data Press { choice: Choice, is_typed: Bool }
type Presses = List<Press> where it.size <= 12

data Model { known: List<Text> = ["ST-", "-AND"], aside: List<Text> = [] }

fn Model.sung(self) -> List<Text> { @known.filter(call => not @aside.has(call)) }

fn Model.grid(self) -> List<Text> {
  endings = @sung().filter(call => call.starts_with("-"))
  beginnings = @sung().filter(call => call.ends_with("-"))
  beginnings.flat_map(beginning => endings.map(ending => spelled(beginning, ending)))
}

fn Model.clashes(self, call: Str) -> List<Text> {
  partners = @sung().filter(other => other.starts_with("-") != call.starts_with("-"))
  partners.filter(partner => not word_list.has(spelled(call, partner)))
}

fn spelled(a: Str, b: Str) -> Text {
  (if a.ends_with("-") { "{a}{b}" } else { "{b}{a}" }).replace("-", "")
}

// Teaches a new call. One that's known is typed again, heard, set aside or brought back.
fn Model.press(edit self, tab: BrowserTab, call: Text, is_typed: Bool) {
  if not @known.has(call) {
    teach(tab, call)
    @known.push(call)
  } else if is_typed {
    teach(tab, call)
    expect tab.has_text(css(".remarks"), "already knows {call}.")
    return
  } else if call == "ST-" or call == "-AND" {
    tab.click("Hear {call}")
  } else if @aside.has(call) {
    tab.click("Bring back {call}")
    @aside.retain(other => other != call)
  } else {
    tab.click("Set {call} aside")
    @aside.push(call)
    return
  }

  partners = @clashes(call).join(", ")
  expect shown(tab, ".remarks p:first-child b").replace(" and ", ", ")
    == if partners == "" { "{call} fits:" } else { "{call} clashes with {partners}:" }
}

fn Model.expect_shown(self, tab: BrowserTab) {
  words = @grid().filter(spelling => word_list.has(spelling))
  misses = @grid().filter(spelling => not word_list.has(spelling))
  expect tab.texts(css(".word")) == words and tab.texts(css(".silence s")) == misses
  expect shown(tab, ".score.ours b") == "{if misses.is_empty() { Set.of(words).size } else { 0 }}"
  expect misses.is_empty() or shown(tab, ".flawed").starts_with("{misses.size} silence")
  clashing = @sung().filter(call => not @clashes(call).is_empty())
  expect tab.texts(css(".clashing .call")).sorted() == clashing.sorted()

  // Whatever was done last, one clash is spelled out for as long as there are any.
  told = shown(tab, ".clash b").replace(" and ", ", ")
  expect if clashing.is_empty() {
    told == ""
  } else {
    clashing.any(call => told == "{call} clashes with {@clashes(call).join(", ")}:")
  }

  expect tab.texts(css(".aside button")).sorted() == @aside.sorted()
  expect shown(tab, ".clock small") == "{22 - @known.size} lessons left"
}

test "the page shows and saves the words, clashes and score of a plain model" (presses: Presses) {
  set_time_limit(5m)
  tab = open_tab("/")
  var model = Model {}
  for press in presses {
    model.press(tab, choices[press.choice], press.is_typed)
    model.expect_shown(tab)
  }

  tab.reload()
  model.expect_shown(tab)
}

// Whether all of a box is between its grid's edges, and to the right of the beginnings.
fn is_in_view(tab: BrowserTab, grid: Str, box: BoundingBox) -> Bool {
  edges = tab.bounding_box(css(grid))
  beginnings = tab.bounding_boxes(css("{grid} tbody th"))
  beginnings.all(tile => edges.x <= tile.x and tile.x + tile.width <= box.x)
    and box.x + box.width <= edges.x + edges.width
}

fn shows_word(tab: BrowserTab, spelling: Str) -> Bool {
  is_in_view(tab, ".scroller.ours", tab.bounding_box(css(".ours td", showing: spelling)))
}

fn shows_column(tab: BrowserTab, ending: Str) -> Bool {
  is_in_view(tab, ".scroller.ours", tab.bounding_box(css(".ours thead th", text: ending)))
}

const wide_song = "B- -ILL -ACK -UNK -AY -AG -ASH -AKE -OW -ALL"

test "a wide grid scrolls to a new ending's column, and to a new call's red pairing" {
  set_time_limit(120s)
  tab = open_tab("/")
  tab.resize(each(1280, 390), 800)
  teach(tab, wide_song)
  wait(5s)
  expect shown(tab, ".score.ours b") == "20" and shows_column(tab, "-ALL")
  expect shows_word(tab, "STALL") and shows_word(tab, "BALL")
  teach(tab, "-EW")
  wait(5s)
  expect shown(tab, ".silence s") == "BEW" and shows_word(tab, "BEW")

  tab.click("Give up -EW")
  tab.scroll_by(css(".scroller"), -2000.0, 0.0)
  wait(1s)
  expect shows_column(tab, "-AND") and not shows_column(tab, "-ALL")
  teach(tab, "S-")
  wait(15s)
  expect shown(tab, ".silence s") == "SALL" and shows_word(tab, "SALL")
  expect tab.is_focused("Kiri sings beginnings")
}

test "on a phone, the concert scrolls to the far end of the grid and back" {
  set_time_limit(120s)
  tab = open_tab("/")
  tab.resize(390, 800)
  teach(tab, "{wide_song} S-")
  tab.click("Give up S-")
  tab.click("Sing at sunrise")
  for word in ["STALL", "BAND"] {
    expect becomes_true(20s, () => shown(tab, ".ours .sounding") == word)
    expect shows_word(tab, word)
  }
}

// Presses Enter on a control while the grid is at one end, and expects to be shown this column.
fn expect_scroll(tab: BrowserTab, from: F64, control: Str, ending: Str) {
  tab.scroll_by(css(".scroller"), from, 0.0)
  wait(500ms)
  tab.focus(control)
  page = tab.bounding_box(css("main"))
  tab.press("enter")
  wait(500ms)
  expect shows_column(tab, ending)
  expect (tab.bounding_box(css("main")).x, tab.bounding_box(css("main")).y) == (page.x, page.y)

  // A call that's brought back takes its button with it.
  expect tab.is_focused(if control.starts_with("Bring") { css(".aside") } else { Text(control) })
}

test "however a call comes, and wherever the grid was, only the grid moves to show it" {
  set_time_limit(120s)
  (width, from, is_muted) = each((340, -2000.0, true), (390, 2000.0, false), (900, -2000.0, false))
  tab = open_tab("/")
  tab.resize(width, 800)
  if is_muted { tab.click("Mute") }
  teach(tab, "B- -ILL -ACK -UNK -AY -AG -ASH -AKE")
  expect_scroll(tab, from, "Let Mali improvise, for 3 lessons", "-ALE")

  // CL- first fails with the first ending, L- with the second and R- with the fourth.
  for (call, ending) in [("CL-", "-AND"), ("L-", "-ILL"), ("R-", "-UNK"), ("-AUGHT", "-AUGHT")] {
    field = if call.starts_with("-") { "Mali sings endings" } else { "Kiri sings beginnings" }
    tab.type(field, call)
    expect_scroll(tab, from, field, ending)
    tab.click("Give up {call}")
    expect_scroll(tab, from, "Bring back {call}", ending)
    tab.click("Give up {call}")
  }

  // A call that's brought back has its old place in the grid.
  tab.click("Set -ILL aside")
  expect_scroll(tab, from, "Bring back -ILL", "-ILL")
}

test "every pairing of a concert is in view in its own grid while it's sung" {
  set_time_limit(120s)
  tab = open_from("ST", "AND", wins: 5)
  tab.resize(340, 700)
  teach(tab, "-ILL -ACK -UNK -AY -EW")
  for button in ["Mute", "Sing at sunrise", "Sing anyway"] { tab.click(button) }
  wait(100ms)
  top = tab.bounding_box(css("main")).y
  expect tab.overflows_horizontally(css(".scroller.theirs"))

  // These are the player's verse and the neighbors' first two, which start again from the left.
  endings = tab.texts(css(".theirs thead th"))
  turns = tab.texts(css(".ours .word")).map(word => (".scroller.ours", word))
    + tab.texts(css(".theirs .word"))[..2 * endings.size].map(word => (".scroller.theirs", word))
  for (grid, word) in turns {
    expect becomes_true(2s, () => shown(tab, "{grid} .sounding") == word)
    expect is_in_view(tab, grid, tab.bounding_box(css(".sounding")))
    expect tab.bounding_box(css("main")).y == top
  }
}
