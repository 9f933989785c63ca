// All that the player can do before sunrise.
import icons { Icon }
import widgets/dialog
import ./advice
import ./calls { Part }
import ./game
import ./lesson_form { LessonForm }
import ./pairing_grid { PairingGrid, SetAside }
import ./player
import ./remarks { Remarks }
import ./stray_presses
import ./target { Target }

live to_beat = if game.is_practice { game.best } else { game.their_song.score() }
live is_ahead = game.song.score() > @to_beat

pub view Night() {
  <Target/>
  <div class="lessons">
    for part in Part.all { <LessonForm part={part}/> }
  </div>
  <Remarks/>
  <PairingGrid grid={:ours} song={game.song} title="Your repertoire"/>
  <SetAside/>
  <div class="row finale">
    <button class.primary={@is_ahead} on.click={sing_if_sure()}>
      <Icon name={icons.sunrise}/>"Sing at sunrise"
    </button>
    <span class="muted">{advice_in_words()}</span>
  </div>
}

fn advice_in_words() -> Text {
  goal = if game.is_practice { "for a new best" } else { "to win" }
  match advice.given(game.night, @to_beat, game.is_practice) {
    :mend_the_clashes => "Set calls aside until no pairing is red."
    :out_of_time => "There’s no time for more lessons."
    :best_is_perfect => "Your best is perfect already."
    :song_is_perfect => "This song is perfect, so sing it."
    :ahead => "You’re ahead. Sing now, or go on for a higher score."
    :behind(needed) => "{needed.with_noun("more word", "more words")} {goal}."
  }
}

// If another tab sings or changes the song, a late yes would be to a different question.
task withdraw_the_question {
  restart on game.night_id, game.is_sung, game.song

  sing_if_sure.stop()
}

action sing_if_sure() {
  skip if running

  detail = reason_to_wait() else {
    if not stray_presses.is_stray { player.sing() }
    return
  }

  // A stray tap on Sing anyway is no answer, so the question is asked again.
  while await dialog.confirm(
    "Sing now?",
    detail: detail,
    accept: "Sing anyway",
    decline: "Keep rehearsing",
  ) {
    if not stray_presses.is_stray { return player.sing() }
  }
}

fn reason_to_wait() -> Text? {
  if not game.song.is_flawless() { return "A song with a silence in it scores nothing." }
  if game.is_practice or @is_ahead or not game.night.has_time_for(:taught) { return none }
  "You aren’t ahead of the {game.rivals.title} yet, and there’s time for more lessons."
}
