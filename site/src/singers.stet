// The names that the page gives to the player's gibbons and their calls.
import ./calls { Call, Part }

pub table name(part: Part) -> Str {
  :beginning => "Kiri"
  :ending    => "Mali"
}

// The hyphen shows which way a call faces, as in "ST-" and "-ING".
pub fn label(call: Call) -> Text {
  if call.part == :beginning { "{call.letters}-" } else { "-{call.letters}" }
}

// Joins names as a sentence would, as in "A, B and C".
pub fn listed(names: [Text]) -> Text {
  if names.size < 2 { return names.join("") }
  last = names.size - 1
  "{names[..last].join(", ")} and {names[last]}"
}
