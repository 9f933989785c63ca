// The run of mornings: the duels so far, and the rehearsal for this one.
import json { Json }
import ./duet
import ./moves { Move, Playable, has_played, is_a_true_reason, is_allowed }
import ./neighbors { Neighbors }
import ./openings
import ./rehearsal { Refusal, Rehearsal }
import ./repertoire { Repertoire }

pub type Outcome = won | tied | lost

pub data Duel { opening: Text, rivals: Neighbors, ours: Size, theirs: Size }
pub Duel is Json

pub fn Duel.outcome(self) -> Outcome {
  claim (result == :won) == (@ours > @theirs) and (result == :lost) == (@ours < @theirs)

  if @ours > @theirs { :won } else if @ours == @theirs { :tied } else { :lost }
}

pub type Season {
  pub readonly earlier: List<Duel>,
  pub readonly night: Rehearsal,
  // This is settled before the first note, so nobody can hear the neighbors and then copy them.
  pub readonly today: Duel?,
}
  // A morning starts from its bare opening.
  claim @night.carried == 0
  // No result is ever changed or lost, whatever methods are added.
  claim every method { @duels().starts_with((old self).duels()) }

pub Season is Json

pub fn Season.new() -> Season { Season.after([]) }

// The start of the morning that follows these results.
pub fn Season.after(take earlier: List<Duel>) -> Season {
  claim result.earlier == earlier and result.today is none
  claim result.night == Rehearsal(openings.after(earlier.size))

  Season { night: Rehearsal(openings.after(earlier.size)), earlier, today: none }
}

pub fn Season.morning(self) -> Int { @earlier.size + 1 }

pub fn Season.unsung_opening(self) -> Text? {
  if @today is none { @night.opening.spelling() } else { none }
}

pub fn Season.duels(self) -> List<Duel> {
  claim result.starts_with(@earlier) and result.get(@earlier.size) == @today
  claim result.size <= @earlier.size + 1

  if @today is some(duel) { @earlier + [duel] } else { @earlier }
}

pub fn Season.has_the_results_of(self, other: Season) -> Bool {
  @duels().starts_with(other.duels())
}

// Whether this season has all of the other's results, and has got as far with any calls since.
pub fn Season.can_replace(self, other: Season) -> Bool {
  // No result is ever undone, and a result always counts for more than an unsung night.
  claim if result { @duels().starts_with(other.duels()) }
  claim if @duels().starts_with(other.duels()) and @duels().size > other.duels().size { result }

  if not @has_the_results_of(other) or @morning() < other.morning() { return false }
  @duels().size > other.duels().size
    or @morning() > other.morning()
    or @night.known.starts_with(other.night.known)
}

// Each win brings on the next pair, and the last pair keeps coming back.
pub fn Season.rivals(self) -> Neighbors {
  wins = @earlier.count(duel => duel.outcome() == :won)
  Neighbors.all[min(wins, Neighbors.all.size - 1)]
}

pub Season is Playable {
  fn song(self) -> Repertoire { @night.repertoire() }

  // A move that the rules refuse does nothing.
  fn play(edit self, move: Move) fails Refusal {
    spec before = old @night
    claim succeeds == (old @today is none and is_allowed(before, move))
    claim if succeeds { has_played(before, move, @night) } else { identical(self, old self) }
    claim if fails why {
      if old @today is none { is_a_true_reason(why, before, move) } else { why == :already_sung }
    }

    claim @earlier == old @earlier and @today == old @today and @night.opening == before.opening

    // Asking a gibbon for help never spoils the song.
    claim if move is :improvise(_) and before.repertoire().is_flawless() {
      @night.repertoire().is_flawless()
    }

    if @today is not none { fail Refusal.already_sung }
    moves.play(edit @night, move)
  }

  fn sing(edit self) {
    claim if old @today is not none { identical(self, old self) }
    claim identical(@night, old @night) and @earlier == old @earlier
    claim if old @today is none {
      @today is some(duel)
        and duel.opening == @night.opening.beginning + @night.opening.ending
        and duel.rivals == @rivals()
        and duel.ours == @night.repertoire().score()
        and duel.theirs == @rivals().song(@night.opening).score()
    }

    // Each pair is given the score that a listener would count in the concert.
    claim if old @today is none and @today is some(duel) {
      concert = duet.concert(@night.repertoire(), duel.rivals.song(@night.opening))
      duel.ours == duet.tally(concert, :ours) and duel.theirs == duet.tally(concert, :theirs)
    }

    if @today is not none { return }
    (ours, theirs) = (@night.repertoire(), @rivals().song(@night.opening))
    proof duet.the_tally_ends_at_the_score(ours, theirs, :ours)    // A listener counts our score,
    proof duet.the_tally_ends_at_the_score(ours, theirs, :theirs)  // and theirs.
    @today = Duel {
      opening: @night.opening.spelling(),
      rivals: @rivals(),
      ours: ours.score(),
      theirs: theirs.score(),
    }
  }
}

pub fn Season.start_next_morning(edit self) {
  claim if old @today is none { identical(self, old self) }
  claim if old @today is some(sung) {
    @earlier == old @earlier + [sung]
      and @today is none
      and @night == Rehearsal(openings.after(@earlier.size))
  }

  spec met = old @rivals()
  claim @rivals() == if (old @today)?.outcome() == :won { met.next() else met } else { met }

  duel = @today.take() else return
  @earlier.push(duel)
  @night = Rehearsal(openings.after(@earlier.size))
}
