// What a flawless song missed.
import ./calls { Call, Part }
import ./improvising { fitting_calls }
import ./rehearsal { Rehearsal }
import ./repertoire { Repertoire }

// Returns the calls that one gibbon didn't sing and that would have fitted.
pub fn would_fit(night: Rehearsal, part: Part) -> List<Call> {
  claim is_alphabetical(result)
  claim every call: Call {
    result.has(call)
      == (call.part == part
        and not night.sings(call)
        and night.repertoire().clashes(call).is_empty())
  }

  fitting_calls(night.repertoire(), part).sorted_by(call => call.letters)
}

// Returns the call that kept out the most, or none if nothing was kept out.
pub fn most_in_the_way(night: Rehearsal) -> Call? {
  claim if result is some(worst) {
    night.sings(worst) and not night.is_opening(worst) and not kept_out(night, worst).is_empty()
  }

  // No other call kept out more, and none that was learned before it kept out as many.
  claim every at, call in night.known {
    if night.sings(call) and not night.is_opening(call) {
      count = kept_out(night, call).size
      if result is some(worst) {
        most = kept_out(night, worst).size
        count < most or (count == most and night.known[..at + 1].has(worst))
      } else {
        count == 0
      }
    }
  }

  worst = try night.known.max_by(call => blame(night, call))
  if blame(night, worst) > 0 { worst } else { none }
}

fn blame(night: Rehearsal, call: Call) -> Size {
  if night.sings(call) and not night.is_opening(call) { kept_out(night, call).size } else { 0 }
}

// Returns the unsung calls that would clash with this one alone. It isn't one of the opening's.
pub fn kept_out(night: Rehearsal, call: Call) -> List<Call> {
  claim is_alphabetical(result)
  claim if not night.is_opening(call) {
    every other: Call {
      result.has(other)
        == (other.part != call.part
          and not night.sings(other)
          and night.repertoire().clashes(other) == [call.letters])
    }
  }

  (song, bare) = (night.repertoire(), Repertoire.of(night.opening))

  // What clashes with nothing else makes a word with the opening's call.
  spec partner = night.opening.call(call.part)
  prove song.calls(call.part).has(partner.letters)

  fitting_calls(bare, call.part.other())
    .filter(other => not night.sings(other) and song.clashes(other) == [call.letters])
    .sorted_by(other => other.letters)
}

spec fn is_alphabetical(found: [Call]) -> Bool {
  every i in 1..found.size { found[i - 1].letters <= found[i].letters }
}
