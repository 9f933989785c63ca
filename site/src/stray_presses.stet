// Notices the second half of a slow double tap, which lands on whatever has taken a button's place.
import browser

// This is short of a second, so that presses a second apart count even if the first is heard late.
pub const double_press = 900ms

data Press { at: MonotonicTime, left: F64, top: F64, right: F64, bottom: F64 }

// The buttons that have just been clicked or tapped, and where they then were in the window.
var recent = List<Press>()

// Whether the latest click was where one of those had been. What can't be undone has to ask this.
pub var is_stray = false

// This is behind a port so that most tests can do without a layout.
pub port Clicks {
  listen()
}

pub data PageClicks {}

pub PageClicks is Clicks {
  // Capturing hears each click before its handler, which may move the button or remove it.
  fn listen(self) { document.on_click(click => note(click), capture: true) }
}

fn note(click: browser.PointerEvent) {
  now = Clock.monotonic()
  @recent.retain(press => now - press.at < double_press)
  @is_stray = false

  // A click that comes from a key has no position.
  (x, y) = (click.client_x, click.client_y)
  if x == 0.0 and y == 0.0 { return }
  @is_stray =
    @recent.any(press => press.left <= x <= press.right and press.top <= y <= press.bottom)

  // A click's position is rounded down to a whole pixel.
  box = click.target?.as<Element>()?.closest("button")?.get_bounding_client_rect() else return
  @recent.push(Press {
    at: now,
    left: box.left.floor(),
    top: box.top.floor(),
    right: box.right,
    bottom: box.bottom,
  })
}
