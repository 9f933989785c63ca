// The state of the game, which the browser saves, and the player's moves.
import storage
import ./calls { Call, Part }
import ./duet
import ./season { Move, Season }
import ./stage

// What the page has to say about the player's last move.
pub type Remark = nothing | about(Call) | already_known(Call) | unreadable

live saved = storage.slot("season", Season(), on.outside_change: @remark = :nothing)

pub var remark = Remark.nothing

pub live night = @saved.value.night
pub live song = @night.repertoire()
pub live rivals = @saved.value.rivals()

// Returns whether the gibbon learned the call.
pub fn teach(part: Part, typed: Str) -> Bool {
  call = Call.parse(part, typed) else {
    @remark = :unreadable
    return false
  }

  if @night.known.has(call) {
    @remark = :already_known(call)
    return false
  }

  play(:learn(call, :taught))
  try_out(call)
  true
}

pub fn set_aside(unwanted: [Call]) {
  stage.hush()
  for call in unwanted { play(:set_aside(call)) }
}

pub fn bring_back(call: Call) {
  play(:bring_back(call))
  try_out(call)
}

pub fn try_out(call: Call) {
  @remark = :about(call)
  stage.sing(duet.tryout(@song, call))
}

fn play(take move: Move) { @saved.change(it => it.play(move)) }
