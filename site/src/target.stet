// What there is to aim for from the night's opening.
import ./game
import ./perfect

pub view Target() {
  if perfect.score(game.night.opening) is some(most) {
    <p class="target">"A perfect song from {game.night.opening.spelling()} scores {most}."</p>
  }
}
