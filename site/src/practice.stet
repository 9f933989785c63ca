// A night with no neighbors, which counts only for the songbook.
import json { Json }
import ./moves { Move, Playable, has_played, is_a_true_reason, is_allowed }
import ./openings { Opening }
import ./rehearsal { Refusal, Rehearsal }
import ./repertoire { Repertoire }
import ./season { Duel }

pub type Practice {
  // This tells it from the practice before, which may have had the same opening.
  pub readonly id: Text,
  pub readonly night: Rehearsal,
  // This is none until it's been sung.
  pub readonly score: Size?,
}
  // A song that had a silence may have lost it since, if the list has grown.
  claim if @score is some(sung) { sung == 0 or sung == @night.repertoire().score() }

pub Practice is Json

pub fn Practice.new(id: Text, opening: Opening) -> Practice {
  claim result.night == Rehearsal(opening) and result.score is none

  Practice { id, night: Rehearsal(opening), score: none }
}

// Returns none if no night could sing the song, as when it's an older one with too many calls.
pub fn Practice.building_on(id: Text, opening: Opening, song: Repertoire) -> Practice? {
  claim if result is some(built) {
    built.night.starts_from(opening, song) and built.score is none
  }

  Practice { id, night: try Rehearsal.carrying(opening, song), score: none }
}

// Whatever a morning or a practice has sung can be built on.
pub proof fn any_song_can_be_built_on(id: Text, night: Rehearsal) {
  claim Practice.building_on(id, night.opening, night.repertoire()) is not none
}

pub Practice is Playable {
  fn song(self) -> Repertoire { @night.repertoire() }

  // A move that the rules refuse does nothing.
  fn play(edit self, move: Move) fails Refusal {
    spec before = old @night
    claim succeeds == (old @score is none and is_allowed(before, move))
    claim if succeeds { has_played(before, move, @night) } else { identical(self, old self) }
    claim if fails why {
      if old @score is none { is_a_true_reason(why, before, move) } else { why == :already_sung }
    }

    claim @id == old @id and @score == old @score and @night.opening == before.opening

    if @score is not none { fail Refusal.already_sung }
    moves.play(edit @night, move)
  }

  fn sing(edit self) {
    claim @id == old @id and identical(@night, old @night)
    claim @score == (old @score else @night.repertoire().score())

    if @score is none { @score = @night.repertoire().score() }
  }
}

// Whether the player would lose anything if it were dropped.
pub fn Practice.has_unsung_work(self) -> Bool {
  @score is none and @night.minutes_left < rehearsal.night_minutes
}

// What the browser has saved.
pub type Practicing = idle | under_way(Practice) | unreadable
pub Practicing is Json

// The result is never none, so that a damaged text is a value for the next move to replace.
pub fn read(text: Str) -> Practicing? { json.try_decode<Practicing>(text) else :unreadable }

pub fn Practicing.practice(self) -> Practice? {
  if self is :under_way(practice) { practice } else { none }
}

pub type Obstacle = still_to_sing | never_sung

// Says why an opening can't be practiced. `unsung` is the morning's opening, until that's been
// sung.
pub fn obstacle(opening: Str, duels: [Duel], unsung: Text?) -> Obstacle? {
  claim (result is none) == (unsung != opening and any duel in duels { duel.opening == opening })
  claim (result == :still_to_sing) == (unsung == opening)

  if unsung == opening { return :still_to_sing }
  if duels.any(duel => duel.opening == opening) { none } else { :never_sung }
}
