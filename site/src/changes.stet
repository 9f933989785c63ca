// What one press asks of a night, which is the same for a morning's and for a practice.
import ./moves { Move, Playable }
import ./rehearsal { Refusal }
import ./repertoire { Repertoire }

pub type Change = play(List<Move>) | sing(seen: Repertoire)

// A change is overtaken if the saved game is no longer the one that the player was looking at.
pub type Outcome = made | refused(Refusal) | overtaken

pub fn Change.make<T: Playable>(self, edit game: T) -> Outcome {
  match self {
    :play(wanted) => for move in wanted {
      game.play(move) catch why { return :refused(why) }
    }
    :sing(seen) => {
      // Singing can't be undone, so it's only for the song that the player has seen.
      if game.song() != seen { return :overtaken }
      game.sing()
    }
  }

  :made
}
