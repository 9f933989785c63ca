// All that the player can do before sunrise.
import icons { Icon }
import widgets/dialog
import ./calls { Part }
import ./game
import ./lesson_form { LessonForm }
import ./pairing_grid { PairingGrid, SetAside }
import ./remarks { Remarks }
import ./target { Target }

live is_ahead = game.song.score() > game.their_song.score()

pub view Night() {
  <Target/>
  <div class="lessons">
    for part in Part.all { <LessonForm part={part}/> }
  </div>
  <Remarks/>
  <PairingGrid grid={:ours} song={game.song} title="Your repertoire"/>
  <SetAside/>
  <div class="row finale">
    <button class.primary={@is_ahead} on.click={sing_if_sure()}>
      <Icon name={icons.sunrise}/>"Sing at sunrise"
    </button>
    <span class="muted">{advice()}</span>
  </div>
}

fn advice() -> Text {
  if not game.song.is_flawless() { return "Set calls aside until no pairing is red." }
  if not game.night.has_time_for(:taught) { return "There’s no time for more lessons." }
  if @is_ahead {
    return "You’re ahead. Sing now, or go on for a higher score."
  }

  needed = game.their_song.score() + 1 - game.song.score()
  "{needed.with_noun("more word", "more words")} to win."
}

// If another tab sings or changes the song, a late yes would be to a different question.
task withdraw_the_question {
  restart on game.duels.size, game.song

  sing_if_sure.stop()
}

action sing_if_sure() {
  skip if running

  if reason_to_wait() is some(detail) {
    if not await dialog.confirm(
      "Sing now?",
      detail: detail,
      accept: "Sing anyway",
      decline: "Keep rehearsing",
    ) {
      return
    }
  }

  game.sing()
}

fn reason_to_wait() -> Text? {
  if not game.song.is_flawless() { return "A song with a silence in it scores nothing." }
  if @is_ahead or not game.night.has_time_for(:taught) { return none }
  "You aren’t ahead of the {game.rivals.title} yet, and there’s time for more lessons."
}
