// The second half of a slow double tap, which lands on whatever has taken the button's place.
import test_tabs { BoundingBox, BrowserTab, css, open_tab, wait }
import ./grid_scrolling { Grids }
import ./helpers { Ear, StillGrids, shown, sing, teach, teach_the_first_song }
import ./speaker { Speaker }

with test_tabs, Speaker = Ear {}, Grids = StillGrids {}

const improvise = "Let Mali improvise, for 3 lessons"

// Taps a point of the window.
fn tap_at(tab: BrowserTab, x: F64, y: F64) {
  whole = tab.bounding_box(css("html"))
  tab.finger_down(css("html"), x - whole.x, y - whole.y)
  tab.finger_up()
}

fn has(box: BoundingBox, x: F64, y: F64) -> Bool {
  box.x < x < box.x + box.width and box.y < y < box.y + box.height
}

// Taps low in a button, and then the same spot 0.6 seconds later, when `next` has to be there.
fn tap_twice(tab: BrowserTab, button: Str, next: Str) -> (F64, F64) {
  box = tab.bounding_box(button)
  (x, y) = (box.x + 0.7 * box.width, box.y + 0.85 * box.height)
  tap_at(tab, x, y)
  wait(600ms)
  expect has(tab.bounding_box(next), x, y)
  tap_at(tab, x, y)
  (x, y)
}

// Shows the first song on a phone, scrolled to 120 pixels short of the page's end.
fn open_on_a_phone() -> BrowserTab {
  tab = open_tab("/")
  tab.resize(390, 844)
  teach_the_first_song(tab)
  for distance in [9000.0, -120.0] {
    tab.scroll_by(css(".remarks"), 0.0, distance)
    wait(1s)
  }

  tab
}

test "a slow double tap neither sings nor improvises, and a tap a second later does" {
  set_time_limit(120s)
  tab = open_on_a_phone()
  _ = tap_twice(tab, "Bring back -ANK", "Sing at sunrise")
  expect shown(tab, ".score.ours b, .clock small") == "42 9 lessons left"
  wait(1s)
  for button in ["Sing at sunrise", "Skip to the end"] {
    tab.tap(button)
    wait(1s)
  }

  (x, y) = tap_twice(tab, "Next morning", improvise)
  expect tab.is_visible("Morning 2") and tab.is_visible("20 lessons left")
  wait(1s)
  tap_at(tab, x, y)
  expect tab.is_visible("17 lessons left")
}
