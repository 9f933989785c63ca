// Notices the second half of a double press, which lands on the same button or on whatever has
// taken its place.
import browser

// This is short of a second, so that presses a second apart count even if the first is heard late.
const double_press = 900ms

data Point { x: F64, y: F64 }
data Press { at: MonotonicTime, left: F64, top: F64, right: F64, bottom: F64 }

// A click's position is rounded down to a whole pixel.
fn Press.covers(self, point: Point) -> Bool {
  @left.floor() <= point.x <= @right and @top.floor() <= point.y <= @bottom
}

// The buttons that have just been clicked or tapped, and where they then were in the window.
var recent = List<Press>()

// Where the pointer came down. A phone moves a tap's click from there toward the nearest button.
var landing: Point? = none

// Whether the latest click was where one of those buttons was. Singing and improvising ask this.
pub var is_stray = false

// For a button that stays after it's pressed, and costs lessons each time. `is_stray` goes by where
// a click was, so it misses a second Enter, and a second click once the button has moved. This
// goes by the time since the button's own last use too. Neither would do alone, since a stray tap
// may follow some other button.
pub helper single_presses() {
  var used_at: MonotonicTime? = none

  // Returns whether the press that's being handled counts.
  pub fn admit() -> Bool {
    if @is_stray { return false }
    now = Clock.monotonic()
    if @used_at is some(before) and now - before < double_press { return false }
    @used_at = now
    true
  }
}

// This is behind a port so that most tests can do without a layout.
pub port Clicks {
  listen()
}

pub data PageClicks {}

pub PageClicks is Clicks {
  // Capturing hears each click before its handler, which may move the button or remove it.
  fn listen(self) {
    document.on_pointerdown(down => note_landing(down), capture: true)
    document.on_click(click => note_click(click), capture: true)
  }
}

fn position_of(event: browser.PointerEvent) -> Point {
  Point { x: event.client_x, y: event.client_y }
}

fn note_landing(down: browser.PointerEvent) { @landing = position_of(down) }

fn note_click(click: browser.PointerEvent) {
  now = Clock.monotonic()
  @recent.retain(press => now - press.at < double_press)
  @is_stray = false

  // A click that comes from a key has no position.
  point = position_of(click)
  if point.x == 0.0 and point.y == 0.0 { return }
  landed = @landing.take() else point
  @is_stray = @recent.any(press => press.covers(point) or press.covers(landed))

  box = click.target?.as<Element>()?.closest("button")?.get_bounding_client_rect() else return
  @recent.push(Press {
    at: now,
    left: box.left,
    top: box.top,
    right: box.right,
    bottom: box.bottom,
  })
}
