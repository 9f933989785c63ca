// What the page has to say about the player's last move. remarks.stet puts it into words.
import ./calls { Call, Part }
import ./stage

pub type Remark =
  | nothing
  | about(Call)
  | already_known(Call)
  | wrong_singer(Call)
  | stray_hyphen(Part)
  | unreadable
  | full
  | overtaken

pub var remark = Remark.nothing

pub fn say(take next: Remark) { @remark = next }

// Stops the remark and the singing, for when the night that they were about has changed or gone.
pub fn fall_quiet() {
  @remark = :nothing
  stage.hush()
}
