// The second half of a slow double tap, which lands on whatever has taken the button's place.
import test_tabs { BoundingBox, BrowserTab, css, open_tab, wait }
import ./grid_scrolling { Grids }
import ./helpers { Ear, StillGrids, shown, teach, teach_the_first_song }
import ./save_helpers { put, saves_in }
import ./speaker { Speaker }

with test_tabs, Speaker = Ear {}, Grids = StillGrids {}

const improvise = "Let Mali improvise, for 3 lessons"

// Taps a point of the window.
fn tap_at(tab: BrowserTab, x: F64, y: F64) {
  front = css(if tab.count(css("dialog")) > 0 { "dialog" } else { "html" })
  box = tab.bounding_box(front)
  tab.finger_down(front, x - box.x, y - box.y)
  tab.finger_up()
}

fn has(box: BoundingBox, x: F64, y: F64) -> Bool {
  box.x < x < box.x + box.width and box.y < y < box.y + box.height
}

// Taps low in a button, and then the same spot 0.6 seconds later, when `next` has to be there.
fn tap_twice(tab: BrowserTab, button: Str, next: Str) -> (F64, F64) {
  box = tab.bounding_box(button)
  (x, y) = (box.x + 0.7 * box.width, box.y + 0.85 * box.height)
  tap_at(tab, x, y)
  wait(600ms)
  expect has(tab.bounding_box(next), x, y)
  tap_at(tab, x, y)
  (x, y)
}

// Shows the first song on a phone, scrolled to 120 pixels short of the page's end.
fn open_on_a_phone() -> BrowserTab {
  tab = open_tab("/")
  tab.resize(390, 844)
  teach_the_first_song(tab)
  for distance in [9000.0, -120.0] {
    tab.scroll_by(css(".remarks"), 0.0, distance)
    wait(1s)
  }

  tab
}

test "a slow double tap neither sings nor improvises, and a tap a second later does" {
  set_time_limit(120s)
  tab = open_on_a_phone()
  _ = tap_twice(tab, "Bring back -ANK", "Sing at sunrise")
  expect shown(tab, ".score.ours b, .clock small") == "42 9 lessons left"
  wait(1s)
  for button in ["Sing at sunrise", "Skip to the end"] {
    tab.tap(button)
    wait(1s)
  }

  (x, y) = tap_twice(tab, "Next morning", improvise)
  expect tab.is_visible("Morning 2") and tab.is_visible("20 lessons left")
  wait(1s)
  tap_at(tab, x, y)
  expect tab.is_visible("17 lessons left")
}

test "a tap elsewhere, or a key, counts straight after a button is tapped" {
  set_time_limit(120s)
  tab = open_on_a_phone()
  back = tab.bounding_box("Bring back -ANK")
  tab.tap("Bring back -ANK")
  wait(600ms)
  if each(true, false) {
    tap_at(tab, back.x - 4.0, back.y + back.height - 4.0)
  } else {
    tab.press_in("Sing at sunrise", "enter")
  }

  expect tab.is_visible("The sun is up")
}

test "a button's place is remembered though another is pressed, and a stray tap renews it" {
  set_time_limit(120s)
  tab = open_on_a_phone()
  (x, y) = tap_twice(tab, "Bring back -ANK", "Sing at sunrise")
  tab.tap("Hear H-")
  wait(600ms)
  tap_at(tab, x, y)
  expect shown(tab, ".score.ours b, .clock small") == "42 9 lessons left"
}

test "a finger in a button's place is stray, though the browser moves its click to a nearby one" {
  set_time_limit(120s)
  tab = open_on_a_phone()
  back = tab.bounding_box("Bring back -ANK")
  (x, bottom) = (back.x + back.width / 2.0, back.y + back.height)
  tab.tap("Bring back -ANK")
  wait(600ms)
  tab.scroll_by(css(".remarks"), 0.0, tab.bounding_box("Sing at sunrise").y - bottom - 2.0)
  tap_at(tab, x, bottom - 1.0)
  expect shown(tab, ".score.ours b, .clock small") == "42 9 lessons left"

  // This shows that the tap was near enough.
  wait(1s)
  tap_at(tab, x, bottom - 1.0)
  expect tab.is_visible("The sun is up")
}

test "a stray tap on Sing anyway leaves the question open" {
  set_time_limit(120s)
  tab = open_tab("/")
  tab.resize(1280, 1480)
  teach(tab, "B- H- L- -ACK -OW CL-")
  tab.click("Set -OW aside")
  (x, y) = (740.0, 775.0)
  for button in ["Sing at sunrise", "Sing anyway"] {
    expect has(tab.bounding_box(button), x, y)
    tap_at(tab, x, y)
    wait(600ms)
  }

  wait(400ms)
  expect tab.is_visible("Sing now?") and tab.is_visible("14 lessons left")
  tap_at(tab, x, y)
  expect tab.is_visible("The sun is up")
}

// Returns the buttons that sing or improvise, and that nothing covers.
fn costly_buttons(tab: BrowserTab) -> List<BoundingBox> {
  if tab.is_visible("Sing anyway") { return [tab.bounding_box("Sing anyway")] }
  if tab.count(css("dialog")) > 0 or not tab.is_visible("Sing at sunrise") { return [] }
  tab.bounding_boxes(css(".finale button, .ideas button"))
}

// `path` leads there from a morning with a clash. The sizes are chosen so that at least `traps` of
// its buttons leave a costly one in their place.
data Screen { width: Int, height: Int, path: List<Text>, traps: Int }

const screens = [
  Screen { width: 1280, height: 1480, path: [], traps: 4 },
  Screen { width: 390, height: 1400, path: ["Give up CL-"], traps: 2 },
  Screen { width: 390, height: 1310, path: ["Sing at sunrise"], traps: 1 },
  Screen { width: 390, height: 1054, path: ["Journal"], traps: 1 },
  Screen {
    width: 390,
    height: 1400,
    path: ["Give up CL-", "Sing at sunrise", "Skip to the end"],
    traps: 1,
  },
]

test "whichever button is pressed, a press in its place within 0.9 seconds costs nothing" {
  set_time_limit(5m)
  screen = screens[each(0..screens.size)]
  tab = open_tab("/")
  tab.resize(screen.width, screen.height)
  teach(tab, "B- H- L- -ACK -OW CL-")
  tab.click("Set -OW aside")
  start = saves_in(tab)
  var pressed = 0, traps = 0
  loop {
    put(tab, start, is_heard: false)
    tab.reload()
    for button in screen.path {
      tab.click(button)
      wait(1s)
    }

    // The calls' own buttons are many, and move nothing.
    is_dialog = tab.count(css("dialog")) > 0
    buttons = if is_dialog { "dialog button" } else { ".desk button:not(.call)" }
    box = tab.bounding_boxes(css(buttons)).get(pressed) else break
    pressed += 1
    tap_at(tab, box.x + box.width / 2.0, box.y + box.height / 2.0)
    wait(850ms)

    saved = saves_in(tab)
    other = costly_buttons(tab).first_where(costly => costly.overlaps(box)) else continue
    (left, right) = (max(box.x, other.x), min(box.x + box.width, other.x + other.width))
    (top, bottom) = (max(box.y, other.y), min(box.y + box.height, other.y + other.height))
    tap_at(tab, (left + right) / 2.0, (top + bottom) / 2.0)
    expect saves_in(tab) == saved
    traps += 1
  }

  expect traps >= screen.traps
}
