// Moves that are made while the browser's storage is full, and saved once there's room.
import test_tabs { BrowserTab, css, open_tab }
import ./grid_scrolling { Grids }
import ./helpers { Ear, StillGrids, journal_of, shown, sing, teach, teach_the_first_song }
import ./speaker { Speaker }

with test_tabs, Speaker = Ear {}, Grids = StillGrids {}

const build = "Build on this song"

// Opens the verdict of a win of 36 to 6 that couldn't be saved, though there's room now.
fn open_with_an_unsaved_win() -> BrowserTab {
  tab = open_tab("/")
  teach_the_first_song(tab)
  tab.set_storage_full(true)
  sing(tab)
  tab.click("Dismiss")
  tab.set_storage_full(false)
  tab
}

test "a win that couldn't be saved is saved by a move in practice" {
  tab = open_with_an_unsaved_win()
  tab.click(build)
  teach(tab, "-ANK")
  tab.reload()
  expect tab.is_visible("You’re practicing STAND.") and tab.is_visible("19 lessons left")
  expect shown(tab, ".score.ours b") == "42" and tab.count(css("[role=alert]")) == 0
  for button in ["Back to the morning", "Drop it"] { tab.click(button) }
  expect tab.is_visible("Morning 1") and shown(tab, ".verdict p").starts_with("36 words to 6.")
  expect journal_of(tab) == "1 STAND Lars 36 6 won"
}
