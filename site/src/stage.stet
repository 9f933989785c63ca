// What's being sung at this moment. The sound, the picture and the grid all follow it.
import storage
import ./duet { Beat, Phrase, Turn }
import ./speaker { Speaker }

const breath = 110ms

live muted = storage.slot("muted", false)
pub live is_muted = @muted.value

pub var beat: Beat? = none

// The turns that have been taken, while the sunrise concert is on.
pub var concert_so_far: List<Turn>? = none

// Whether what's being sung is from a kept song, and not the night's.
pub var is_from_songbook = false

pub fn toggle_sound() {
  @muted.set(not @is_muted)
  if not @is_muted { Speaker.wake() }
}

pub fn save_if_unsaved() {
  if @muted.has_failed { @muted.set(@is_muted) }
}

pub action sing(phrases: List<Phrase>, is_concert: Bool = false, is_kept: Bool = false) {
  restart if running

  @concert_so_far = if is_concert { List<Turn>() } else { none }
  @is_from_songbook = is_kept
  if not @is_muted { Speaker.wake() }
  for index, phrase in phrases {
    for next in phrase {
      @beat = next
      if next.step != :call and edit @concert_so_far is some(sung) { sung.push(next.turn) }
      length = next.length(index)
      if not @is_muted and next.sound() is some(call) { Speaker.sing(call, next.turn.side, length) }
      await sleep(length)
    }

    await sleep(breath)
  }

  clear()
}

pub fn hush() {
  sing.stop()
  clear()
}

fn clear() {
  @beat = none
  @concert_so_far = none
  @is_from_songbook = false
}
