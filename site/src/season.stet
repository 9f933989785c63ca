// The run of mornings: the duels so far, and the rehearsal for this one.
import json { Json }
import ./calls { Call }
import ./neighbors { Neighbors }
import ./openings
import ./rehearsal { Lesson, Rehearsal }

pub type Outcome = won | tied | lost

pub data Duel { opening: Text, rivals: Neighbors, ours: Size, theirs: Size }
pub Duel is Json

pub fn Duel.outcome(self) -> Outcome {
  if @ours > @theirs { :won } else if @ours == @theirs { :tied } else { :lost }
}

pub type Season {
  pub readonly earlier: List<Duel>,
  pub readonly night: Rehearsal,
  // This is settled before the first note, so nobody can hear the neighbors and then copy them.
  pub readonly today: Duel?,
}

pub Season is Json

pub fn Season.new() -> Season {
  Season { earlier: [], night: Rehearsal(openings.after(0)), today: none }
}

pub fn Season.duels(self) -> List<Duel> {
  if @today is some(duel) { @earlier + [duel] } else { @earlier }
}

// Each win brings on the next pair, and the last pair keeps coming back.
pub fn Season.rivals(self) -> Neighbors {
  wins = @earlier.count(duel => duel.outcome() == :won)
  Neighbors.all[min(wins, Neighbors.all.size - 1)]
}

pub type Move = learn(Call, Lesson) | set_aside(Call) | bring_back(Call)

// A move that the rules refuse does nothing.
pub fn Season.play(edit self, move: Move) {
  claim if old @today is not none { identical(self, old self) }

  if @today is not none { return }
  match move {
    :learn(call, lesson) => @night.learn(call, lesson) catch _ { return }
    :set_aside(call) => @night.set_aside(call)
    :bring_back(call) => @night.bring_back(call)
  }
}

pub fn Season.sing(edit self) {
  claim if old @today is not none { identical(self, old self) }
  claim if old @today is none {
    @today is some(duel) and duel.ours == @night.repertoire().score()
  }

  if @today is not none { return }
  @today = Duel {
    opening: @night.opening.spelling(),
    rivals: @rivals(),
    ours: @night.repertoire().score(),
    theirs: neighbors.rehearse(@night.opening, @rivals().lessons).score(),
  }
}

pub fn Season.start_next_morning(edit self) {
  duel = @today.take() else return
  @earlier.push(duel)
  @night = Rehearsal(openings.after(@earlier.size))
}
