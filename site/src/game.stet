// The state of the game, which the browser saves, and the player's moves.
import storage
import ./calls { Call, Part }
import ./duet { Side }
import ./repertoire { Repertoire }
import ./season { Move, Season }
import ./stage

// What the page has to say about the player's last move.
pub type Remark = nothing | about(Call) | already_known(Call) | unreadable

live saved = storage.slot("season", Season(), on.outside_change: fall_quiet())

pub var remark = Remark.nothing

pub live night = @saved.value.night
pub live song = @night.repertoire()
pub live rivals = @saved.value.rivals()
pub live duel = @saved.value.today
pub live duels = @saved.value.duels()
pub live morning = @saved.value.morning()

// The opening has a live value of its own so that the neighbors don't rehearse again at every move.
live opening = @night.opening
pub live their_song = @rivals.song(@opening)

pub fn song_of(side: Side) -> Repertoire {
  if side == :ours { @song } else { @their_song }
}

// Returns whether the gibbon learned the call.
pub fn teach(part: Part, typed: Str) -> Bool {
  call = Call.parse(part, typed) else {
    @remark = :unreadable
    return false
  }

  if @night.known.has(call) {
    @remark = :already_known(call)
    return false
  }

  if not play(:teach(call)) { return false }
  try_out(call)
  true
}

pub fn improvise(part: Part) {
  if play(:improvise(part)) and @night.known.last() is some(call) { try_out(call) }
}

pub fn set_aside(unwanted: [Call]) {
  stage.hush()
  for call in unwanted { play(:set_aside(call)) }
}

pub fn bring_back(call: Call) {
  play(:bring_back(call))
  try_out(call)
}

pub fn try_out(call: Call) {
  @remark = :about(call)
  hear(:ours, call)
}

pub fn hear(side: Side, call: Call) { stage.sing(duet.tryout(side, song_of(side), call)) }

pub fn sing() {
  // Singing can't be undone, so it's only for the morning that this tab was showing.
  shown = @morning
  @saved.change(it => if it.morning() == shown { it.sing() })
  if @morning == shown { give_concert() }
}

pub fn give_concert() {
  // On a phone, the gibbons may have been scrolled out of sight.
  Window.scroll_to("top")
  stage.sing(duet.concert(@song, @their_song), is_concert: true)
}

pub fn start_next_morning() {
  @saved.change(it => it.start_next_morning())
  fall_quiet()
}

fn fall_quiet() {
  @remark = :nothing
  stage.hush()
}

// The move is made on the newest saved game, which this tab may not have heard of yet.
fn play(take move: Move) -> ignorable Bool { @saved.change(it => it.play(move)) }
