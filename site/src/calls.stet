// A call is a few letters that one gibbon sings, as either the beginning or the end of a word.
import json { Json }

pub const max_letters = 5

pub type Letters = Text
  where 1 <= it.size <= max_letters and it.bytes.all(letter => letter is 'A'..='Z')

pub type Part = beginning | ending
pub Part is Json

pub table Part.other(self) -> Part {
  :beginning => :ending
  :ending    => :beginning
}

pub data Call { part: Part, letters: Letters }
pub Call is Json

// Reads what the player typed, in any case, as in "st-", "-ing" or "ING".
pub fn Call.parse(part: Part, typed: Str) -> Call? {
  // A call is read from just its letters, alone or with a hyphen where its partner's would go.
  claim every call: Call {
    written = typed.trim().upper_ascii()
    with_hyphen = if part == :beginning { call.letters + "-" } else { "-" + call.letters }
    (result == call) == (call.part == part and (written == call.letters or written == with_hyphen))
  }

  text = typed.trim().upper_ascii()
  bare = if part == :beginning { text.strip_suffix("-") } else { text.strip_prefix("-") }
  letters = try Letters.of(bare else text)
  Call { part, letters }
}

// One gibbon's call, and the answer from its mate.
pub data Pairing { beginning: Letters, ending: Letters }
pub Pairing is Json

pub fn Pairing.spelling(self) -> Text { @beginning + @ending }

pub fn Pairing.call(self, part: Part) -> Call {
  Call { part, letters: if part == :beginning { @beginning } else { @ending } }
}

// Pairs this call with one of its partner's, in the order that they're sung.
pub fn Call.paired_with(self, partner: Letters) -> Pairing {
  match @part {
    :beginning => Pairing { beginning: @letters, ending: partner }
    :ending => Pairing { beginning: partner, ending: @letters }
  }
}
