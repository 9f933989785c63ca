// The steps, songs and fakes that the page's tests share. Those for saves are in
// save_helpers.tests.
import test_tabs { BrowserTab, css, open_tab }
import ./calls { Call, Letters }
import ./duet { Side }
import ./grid_scrolling { Grid, Grids }
import ./singers
import ./speaker { Speaker }
import ./stray_presses { Clicks }

pub const build = "Build on this song"

// With STAND's own two calls, these make its perfect song of 72, which -UNG would fit too.
pub const gold_song =
  "R- S- L- -ACK -AG -AID -AKE -ANK -ASH -ATE -AVE -AY -ENT -ICK -ING -INK " + "-OCK -OW -UCK -UMP"

// Reads calls that are written as they are for `teach`.
pub fn calls_in(written: Str) -> List<Call> {
  written.words().list().map(typed => {
    Call.parse(:beginning, typed) else Call.parse(:ending, typed) else panic("not a call")
  })
}

// Teaches calls that are written as in "B- -ING", where the hyphen says whose each one is.
pub fn teach(tab: BrowserTab, written: Str) {
  for call in written.words() {
    field = if call.starts_with("-") { "Mali sings endings" } else { "Kiri sings beginnings" }
    tab.type(field, call)
    tab.press_in(field, "enter")
  }
}

// Teaches a song of 36 words from STAND, with one call that fits set aside.
pub fn teach_the_first_song(tab: BrowserTab) {
  teach(tab, "H- B- L- R- S- -ACK -AG -AKE -ASH -OW -ANK")
  tab.click("Set -ANK aside")
}

// Sings, whether or not the page asks first, and skips to the verdict.
pub fn sing(tab: BrowserTab) {
  tab.click("Sing at sunrise")
  if tab.is_visible("Sing anyway") { tab.click("Sing anyway") }
  tab.click("Skip to the end")
}

// Sings a song that isn't ahead, and goes on to the next morning.
pub fn lose_a_morning(tab: BrowserTab) {
  for button in ["Sing at sunrise", "Sing anyway", "Skip to the end", "Next morning"] {
    tab.click(button)
  }
}

// Opens the verdict of morning 1, which the first song has won by 36 to 6.
pub fn open_at_the_first_verdict() -> BrowserTab {
  tab = open_tab("/")
  teach_the_first_song(tab)
  sing(tab)
  tab
}

// Opens the verdict of a practice that has built on the first song with -ANK, for 42.
pub fn open_at_a_better_practice() -> BrowserTab {
  tab = open_at_the_first_verdict()
  tab.click(build)
  teach(tab, "-ANK")
  sing(tab)
  tab
}

// Opens a practice that builds on the gold song, and so is full with 20 lessons left.
pub fn open_a_full_practice() -> BrowserTab {
  tab = open_tab("/")
  teach(tab, gold_song)
  sing(tab)
  tab.click(build)
  tab
}

// Returns the text of everything that matches a selector, with spaces between.
pub fn shown(tab: BrowserTab, selector: Str) -> Text { tab.texts(css(selector)).join(" ") }

pub fn alerts(tab: BrowserTab) -> Text { shown(tab, "[role=alert]") }

// Returns the score and the lessons, as in "36 with 20 lessons left".
pub fn progress(tab: BrowserTab) -> Text {
  "{shown(tab, ".score.ours b")} with {shown(tab, ".clock small")}"
}

// Returns an opening's best, medal and song, as the songbook lists them.
pub fn best_of(tab: BrowserTab, opening: Str) -> Text {
  tab.click("Songbook")
  row = tab.texts(css("dialog td:first-child")).find(opening) else panic("no such opening")
  line = shown(tab, "dialog tr:nth-child({row + 1}) td:nth-child(n + 3):nth-child(-n + 5)")
  tab.click("Close")
  line.trim()
}

pub fn start_practice(tab: BrowserTab, opening: Str) {
  tab.click("Songbook")
  tab.click("Practice {opening}")
}

pub fn see_the_kept_song(tab: BrowserTab) {
  for button in ["Songbook", "See your song from STAND"] { tab.click(button) }
}

pub fn build_on_the_kept_song(tab: BrowserTab) {
  see_the_kept_song(tab)
  tab.click(build)
}

pub fn journal_of(tab: BrowserTab) -> Text {
  tab.click("Journal")
  entries = shown(tab, "dialog td").trim()
  tab.click("Close")
  entries
}

// Takes the synthesizer's place, for a test that asks what was `heard`.
pub data Ear {}

pub Ear is Speaker {
  fn wake(self) {}
  fn sing(self, _call: Call, _side: Side, _length: Duration) {}
}

pub fn heard(side: Side = :ours) -> Text {
  Speaker.sing.calls
    .filter(sung => sung.args.side == side)
    .map(sung => singers.label(sung.args.call))
    .join(" ")
}

// Measuring a grid takes Chromium, so a test that doesn't look at the scrolling leaves it out.
pub data StillGrids {}

pub StillGrids is Grids {
  fn show_column(self, _grid: Grid, _ending: Letters) {}
}

// So does measuring the button that a click was on.
pub data NoStrays {}

pub NoStrays is Clicks {
  fn listen(self) {}
}
