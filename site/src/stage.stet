// What's being sung at this moment. The sound, the picture and the grid all follow it.
import storage
import ./calls { Call }
import ./duet { Beat, Phrase, Side, Turn }
import ./repertoire { Repertoire }
import ./speaker { Speaker }

const breath = 110ms

live muted = storage.slot("muted", false)
pub live is_muted = @muted.value

// A tryout is one call of the night's, and a recital is all or part of a song from the songbook.
pub type Performance = tryout | recital | concert(so_far: List<Turn>)

pub var performance: Performance? = none
pub var beat: Beat? = none

pub live is_singing = @performance is not none
pub live is_recital = @performance is some(:recital)
pub live is_concert = @performance is some(:concert(_))

pub fn toggle_sound() {
  @muted.set(not @is_muted)
  if not @is_muted { Speaker.wake() }
}

pub fn save_if_unsaved() {
  if @muted.has_failed { @muted.set(@is_muted) }
}

pub fn try_out(side: Side, song: Repertoire, call: Call) {
  perform(:tryout, duet.tryout(side, song, call))
}

pub fn recite_call(song: Repertoire, call: Call) {
  perform(:recital, duet.tryout(:ours, song, call))
}

pub fn recite(song: Repertoire) { perform(:recital, whole_songs(song, repertoire.silent)) }

pub fn give_concert(ours: Repertoire, theirs: Repertoire) {
  // On a phone, the gibbons may have been scrolled out of sight.
  Window.scroll_to("top")
  perform(:concert([]), whole_songs(ours, theirs))
}

fn whole_songs(ours: Repertoire, theirs: Repertoire) -> List<Phrase> {
  duet.concert(ours, theirs).map(turn => turn.beats())
}

action perform(kind: Performance, phrases: List<Phrase>) {
  restart if running

  @performance = kind
  if not @is_muted { Speaker.wake() }
  for index, phrase in phrases {
    for next in phrase {
      @beat = next
      if next.step != :call and edit @performance is some(:concert(sung)) { sung.push(next.turn) }
      length = next.length(index)
      if not @is_muted and next.sound() is some(call) { Speaker.sing(call, next.turn.side, length) }
      await sleep(length)
    }

    await sleep(breath)
  }

  clear()
}

pub fn hush() {
  perform.stop()
  clear()
}

fn clear() {
  @beat = none
  @performance = none
}
