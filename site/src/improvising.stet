// How a gibbon finds a new call for itself.
import ./calls { Call, Letters, Part }
import ./repertoire { Repertoire, is_word }
import ./word_list

// Returns every call that could be added to this part without a clash.
pub fn fitting_calls(song: Repertoire, part: Part) -> List<Call> {
  claim every call in result { call.part == part and song.clashes(call).is_empty() }
  claim every call in result { not song.calls(part).has(call.letters) }
  claim every call: Call {
    is_new = call.part == part and not song.calls(part).has(call.letters)
    has_partner = not song.calls(part.other()).is_empty()
    if is_new and has_partner and song.clashes(call).is_empty() { result.has(call) }
  }

  partner = song.calls(part.other()).first() else return []
  completions(part, partner).filter(call => {
    not song.calls(part).has(call.letters) and song.clashes(call).is_empty()
  })
}

// Returns the calls that make a word with one call of the partner's.
fn completions(part: Part, partner: Letters) -> List<Call> {
  claim every call: Call {
    result.has(call) == (call.part == part and is_word(call.paired_with(partner)))
  }

  word_list.lookup.filter_map(word => {
    rest = try if part == :beginning {
      word.strip_suffix(partner)
    } else {
      word.strip_prefix(partner)
    }

    Call { part, letters: try Letters.of(rest) }
  })
}

// Picks the fitting call that leaves the partner the most to answer with.
pub fn best_call(song: Repertoire, part: Part, except: [Call] = []) -> Call? {
  claim if result is some(call) {
    call.part == part and song.clashes(call).is_empty() and not except.has(call)
  }

  claim (result is none) == every call in fitting_calls(song, part) { except.has(call) }

  answers = fitting_calls(song, part.other())
  choices = fitting_calls(song, part).filter(call => not except.has(call))
  choices.max_by(call => answers.count(answer => is_word(call.paired_with(answer.letters))))
}
