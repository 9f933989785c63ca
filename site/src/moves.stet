// What the player can do in a night, whether it's a morning's or a practice.
import ./calls { Call, Part }
import ./improvising { best_call }
import ./rehearsal { Refusal, Rehearsal }
import ./repertoire { Repertoire }

pub type Move = teach(Call) | improvise(Part) | set_aside(Call) | bring_back(Call)

// A season and a practice each have a night, which takes moves until it's sung.
pub trait Playable {
  song(self) -> Repertoire
  play(edit self, move: Move) fails Refusal
  sing(edit self)
}

// A move that the rules refuse does nothing.
pub fn play(edit night: Rehearsal, move: Move) fails Refusal {
  spec before = old night
  claim succeeds == is_allowed(before, move)
  claim if succeeds { has_played(before, move, night) } else { identical(night, before) }
  claim if fails why { is_a_true_reason(why, before, move) }
  claim night.opening == before.opening
  claim if move is :improvise(_) and before.repertoire().is_flawless() {
    night.repertoire().is_flawless()
  }

  match move {
    :teach(call) => night.learn(call, :taught)
    :improvise(part) => {
      call = best_call(night.repertoire(), part, except: night.known) else fail Refusal.nothing_fits
      night.learn(call, :improvised)
      proof a_fitting_call_spoils_nothing(before, call, night)
    }
    :set_aside(call) => night.set_aside(call)
    :bring_back(call) => night.bring_back(call)
  }
}

pub spec fn is_allowed(night: Rehearsal, move: Move) -> Bool {
  match move {
    :teach(call) => night.minutes_left >= 3 and not night.known.has(call) and not night.is_full()
    :improvise(part) => night.minutes_left >= 9
      and best_call(night.repertoire(), part, except: night.known) is not none
      and not night.is_full()
    :set_aside(_) => true
    :bring_back(call) => not night.is_full() or night.sings(call) or not night.known.has(call)
  }
}

pub spec fn is_a_true_reason(why: Refusal, night: Rehearsal, move: Move) -> Bool {
  match (why, move) {
    (:already_known, :teach(call)) => night.known.has(call)
    (:too_late, :teach(_)) => night.minutes_left < 3
    (:too_late, :improvise(_)) => night.minutes_left < 9
    (:nothing_fits, :improvise(part)) =>
      best_call(night.repertoire(), part, except: night.known) is none
    (:full, :teach(_) | :improvise(_) | :bring_back(_)) => night.is_full()
    else => false
  }
}

pub spec fn has_played(before: Rehearsal, move: Move, after: Rehearsal) -> Bool {
  spent = before.minutes_left - after.minutes_left
  is_free = spent == 0 and after.known == before.known
  match move {
    :teach(call) => spent == 3 and has_learned(before, call, after)
    :improvise(part) => spent == 9
      and after.known.last() is some(call)
      and has_learned(before, call, after)
      and call.part == part
      and before.repertoire().clashes(call).is_empty()
    :set_aside(call) => is_free
      and after.sings(call) == before.is_opening(call)
      and keeps_the_others(before, call, after)
    :bring_back(call) => is_free
      and after.sings(call) == before.known.has(call)
      and keeps_the_others(before, call, after)
  }
}

spec fn has_learned(before: Rehearsal, call: Call, after: Rehearsal) -> Bool {
  after.known == before.known + [call]
    and after.sings(call)
    and keeps_the_others(before, call, after)
}

spec fn keeps_the_others(before: Rehearsal, call: Call, after: Rehearsal) -> Bool {
  every other in before.known { other == call or after.sings(other) == before.sings(other) }
}

proof fn a_fitting_call_spoils_nothing(before: Rehearsal, call: Call, after: Rehearsal) {
  spec was = before.repertoire()
  spec now = after.repertoire()

  require has_learned(before, call, after)

  claim if was.is_flawless() and was.clashes(call).is_empty() { now.is_flawless() }

  prove every letters in now.beginnings { after.sings(Call { part: :beginning, letters }) }
  prove every letters in now.endings { after.sings(Call { part: :ending, letters }) }
  prove every letters in now.beginnings {
    was.beginnings.has(letters) or call == Call { part: :beginning, letters }
  }

  prove every letters in now.endings {
    was.endings.has(letters) or call == Call { part: :ending, letters }
  }
}
