// The state of the game, and the player's moves.
import ./calls { Call, Part }
import ./openings
import ./rehearsal { Rehearsal }

// What the page has to say about the player's last move.
pub type Remark = nothing | about(Call) | already_known(Call) | unreadable

pub var night = Rehearsal(openings.after(0))
pub var remark = Remark.nothing

pub live song = @night.repertoire()

// Returns whether the gibbon learned the call.
pub fn teach(part: Part, typed: Str) -> Bool {
  call = Call.parse(part, typed) else {
    @remark = :unreadable
    return false
  }

  @night.learn(call, :taught) catch refusal {
    @remark = if refusal == :already_known { :already_known(call) } else { :nothing }
    return false
  }

  @remark = :about(call)
  true
}

pub fn set_aside(unwanted: [Call]) {
  for call in unwanted { @night.set_aside(call) }
}

pub fn bring_back(call: Call) {
  @night.bring_back(call)
  @remark = :about(call)
}
