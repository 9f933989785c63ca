// What marks a night as practice, and the ways into it and out of it.
import icons { Icon }
import widgets/dialog
import ./game
import ./openings { Opening }
import ./player
import ./repertoire { Repertoire }
import ./stage

pub view PracticeBar() {
  live has_verdict = game.is_sung and not stage.is_concert

  <div class="row practice">
    <p>
      <b>"You’re practicing {game.night.opening.spelling()}."</b>
      " Nobody sings against you, and it counts only for your songbook."
    </p>
    if not @has_verdict { <GoBack/> }
  </div>
}

pub view GoBack() {
  <button on.click={switch_if_sure(none)}>
    <Icon name={icons.arrow_left}/>"Back to the morning"
  </button>
}

pub view BuildOn(...button) {
  <button ...>
    <Icon name={icons.sprout}/>"Build on this song"
  </button>
}

// If another tab changes the practice, a late yes would be to a different question.
task withdraw_the_question {
  restart on game.practicing

  switch_if_sure.stop()
}

// Starts to practice this opening, or else goes back to the morning.
pub action switch_if_sure(next: Opening?, built_on: Repertoire? = none) {
  skip if running

  if game.practicing?.has_unsung_work() == true
      and not await dialog.confirm(
        "Drop this practice?",
        detail: "It hasn’t been sung, and its calls won’t be kept.",
        accept: "Drop it",
        decline: "Keep practicing",
      ) {
    return
  }

  player.switch_to(next, built_on: built_on)
}
