// The whole night's page, against a plain model that shares only the word list with it.
import test_tabs { BrowserTab, css, open_tab }
import ./helpers { Ear, NoStrays, StillGrids, shown, teach }
import ./speaker { Speaker }
import ./stray_presses { Clicks }
import ./word_list

with test_tabs, Speaker = Ear {}, Grids = StillGrids {}, Clicks = NoStrays {}

// Most of these fit each other, and some clash with one partner or with several.
const choices: List<Text> = ["ST-", "B-", "S-", "H-", "CL-", "-AND", "-ING", "-ILL", "-ILT", "-ST"]

type Choice = Int where 0 <= it < choices.size
data Press { choice: Choice, is_typed: Bool }
type Presses = List<Press> where it.size <= 12

data Model { known: List<Text> = ["ST-", "-AND"], aside: List<Text> = [] }

fn Model.sung(self) -> List<Text> { @known.filter(call => not @aside.has(call)) }

fn Model.grid(self) -> List<Text> {
  endings = @sung().filter(call => call.starts_with("-"))
  beginnings = @sung().filter(call => call.ends_with("-"))
  beginnings.flat_map(beginning => endings.map(ending => spelled(beginning, ending)))
}

fn Model.clashes(self, call: Str) -> List<Text> {
  partners = @sung().filter(other => other.starts_with("-") != call.starts_with("-"))
  partners.filter(partner => not word_list.has(spelled(call, partner)))
}

fn spelled(a: Str, b: Str) -> Text {
  (if a.ends_with("-") { "{a}{b}" } else { "{b}{a}" }).replace("-", "")
}

// Teaches a new call. One that's known is typed again, heard, set aside or brought back.
fn Model.press(edit self, tab: BrowserTab, call: Text, is_typed: Bool) {
  if not @known.has(call) {
    teach(tab, call)
    @known.push(call)
  } else if is_typed {
    teach(tab, call)
    expect tab.has_text(css(".remarks"), "already knows {call}.")
    return
  } else if call == "ST-" or call == "-AND" {
    tab.click("Hear {call}")
  } else if @aside.has(call) {
    tab.click("Bring back {call}")
    @aside.retain(other => other != call)
  } else {
    tab.click("Set {call} aside")
    @aside.push(call)
    return
  }

  partners = @clashes(call).join(", ")
  expect shown(tab, ".remarks p:first-child b").replace(" and ", ", ")
    == if partners == "" { "{call} fits:" } else { "{call} clashes with {partners}:" }
}

fn Model.expect_shown(self, tab: BrowserTab) {
  words = @grid().filter(spelling => word_list.has(spelling))
  misses = @grid().filter(spelling => not word_list.has(spelling))
  expect tab.texts(css(".word")) == words and tab.texts(css(".silence s")) == misses
  expect shown(tab, ".score.ours b") == "{if misses.is_empty() { Set.of(words).size } else { 0 }}"
  expect misses.is_empty() or shown(tab, ".flawed").starts_with("{misses.size} silence")
  clashing = @sung().filter(call => not @clashes(call).is_empty())
  expect tab.texts(css(".clashing .call")).sorted() == clashing.sorted()

  // Whatever was done last, one clash is spelled out for as long as there are any.
  told = shown(tab, ".clash b").replace(" and ", ", ")
  expect if clashing.is_empty() {
    told == ""
  } else {
    clashing.any(call => told == "{call} clashes with {@clashes(call).join(", ")}:")
  }

  expect tab.texts(css(".aside button")).sorted() == @aside.sorted()
  expect shown(tab, ".clock small") == "{22 - @known.size} lessons left"
}

test "the page shows and saves the words, clashes and score of a plain model" (presses: Presses) {
  set_time_limit(5m)
  tab = open_tab("/")
  var model = Model {}
  for press in presses {
    model.press(tab, choices[press.choice], press.is_typed)
    model.expect_shown(tab)
  }

  tab.reload()
  model.expect_shown(tab)
}
