// What's being sung at this moment. The sound, the picture and the grid all follow it.
import storage
import ./duet { Beat, Turn }
import ./speaker { Speaker }

const breath = 110ms

live muted = storage.slot("muted", false)
pub live is_muted = @muted.value

pub var beat: Beat? = none

pub fn toggle_sound() {
  @muted.set(not @is_muted)
  if not @is_muted { Speaker.wake() }
}

pub action sing(turns: List<Turn>) {
  restart if running

  if not @is_muted { Speaker.wake() }
  for index, turn in turns {
    for next in turn.beats() {
      @beat = next
      length = next.length(index)
      if not @is_muted and next.sound() is some(call) { Speaker.sing(call, turn.side, length) }
      await sleep(length)
    }

    await sleep(breath)
  }

  @beat = none
}

pub fn hush() {
  sing.stop()
  @beat = none
}
