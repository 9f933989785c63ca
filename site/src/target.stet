// What there is to aim for from the night's opening.
import ./game
import ./perfect

pub view Target() {
  live opening = game.night.opening.spelling()

  if perfect.score(game.night.opening) is some(most) {
    <p class="target">
      "A perfect song from {@opening} scores {most}. "
      if game.best == 0 { "You have no best yet." } else { "Your best is {game.best}." }
    </p>
  }
}
