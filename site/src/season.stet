// The run of mornings: the duels so far, and the rehearsal for this one.
import json { Json }
import ./calls { Call }
import ./duet
import ./neighbors { Neighbors }
import ./openings
import ./rehearsal { Lesson, Rehearsal }

pub type Outcome = won | tied | lost

pub data Duel { opening: Text, rivals: Neighbors, ours: Size, theirs: Size }
pub Duel is Json

pub fn Duel.outcome(self) -> Outcome {
  claim (result == :won) == (@ours > @theirs) and (result == :lost) == (@ours < @theirs)

  if @ours > @theirs { :won } else if @ours == @theirs { :tied } else { :lost }
}

pub type Season {
  pub readonly earlier: List<Duel>,
  pub readonly night: Rehearsal,
  // This is settled before the first note, so nobody can hear the neighbors and then copy them.
  pub readonly today: Duel?,
}
  // No result is ever changed or lost, whatever methods are added.
  claim every method { @duels().starts_with((old self).duels()) }

pub Season is Json

pub fn Season.new() -> Season {
  Season { earlier: [], night: Rehearsal(openings.after(0)), today: none }
}

pub fn Season.duels(self) -> List<Duel> {
  claim result.starts_with(@earlier) and result.get(@earlier.size) == @today
  claim result.size <= @earlier.size + 1

  if @today is some(duel) { @earlier + [duel] } else { @earlier }
}

// Each win brings on the next pair, and the last pair keeps coming back.
pub fn Season.rivals(self) -> Neighbors {
  wins = @earlier.count(duel => duel.outcome() == :won)
  Neighbors.all[min(wins, Neighbors.all.size - 1)]
}

pub type Move = learn(Call, Lesson) | set_aside(Call) | bring_back(Call)

// A move that the rules refuse does nothing.
pub fn Season.play(edit self, move: Move) {
  claim if old @today is not none { identical(self, old self) }

  if @today is not none { return }
  match move {
    :learn(call, lesson) => @night.learn(call, lesson) catch _ { return }
    :set_aside(call) => @night.set_aside(call)
    :bring_back(call) => @night.bring_back(call)
  }
}

pub fn Season.sing(edit self) {
  claim if old @today is not none { identical(self, old self) }
  claim identical(@night, old @night) and @earlier == old @earlier
  claim if old @today is none {
    @today is some(duel)
      and duel.opening == @night.opening.beginning + @night.opening.ending
      and duel.rivals == @rivals()
      and duel.ours == @night.repertoire().score()
      and duel.theirs == @rivals().song(@night.opening).score()
  }

  // Each pair is given the score that a listener would count in the concert.
  claim if old @today is none and @today is some(duel) {
    concert = duet.concert(@night.repertoire(), duel.rivals.song(@night.opening))
    duel.ours == duet.tally(concert, :ours) and duel.theirs == duet.tally(concert, :theirs)
  }

  if @today is not none { return }
  (ours, theirs) = (@night.repertoire(), @rivals().song(@night.opening))
  proof duet.the_tally_ends_at_the_score(ours, theirs, :ours)
  proof duet.the_tally_ends_at_the_score(ours, theirs, :theirs)
  @today = Duel {
    opening: @night.opening.spelling(),
    rivals: @rivals(),
    ours: ours.score(),
    theirs: theirs.score(),
  }
}

pub fn Season.start_next_morning(edit self) {
  claim if old @today is none { identical(self, old self) }
  claim if old @today is some(sung) {
    @earlier == old @earlier + [sung]
      and @today is none
      and @night == Rehearsal(openings.after(@earlier.size))
  }

  spec met = old @rivals()
  claim @rivals() == if (old @today)?.outcome() == :won { met.next() else met } else { met }

  duel = @today.take() else return
  @earlier.push(duel)
  @night = Rehearsal(openings.after(@earlier.size))
}
