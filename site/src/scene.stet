// The picture of the two pairs in their trees, under a sky that brightens as the night is spent.
import ./couple { Couple }
import ./duet { Side }
import ./forest { Fireflies, Hills, HomeTree, NeighborsTree, Sky, Undergrowth }
import ./game
import ./gibbon { Mood }
import ./neighbors { Neighbors }
import ./rehearsal { night_minutes }
import ./stage

// The sky gets this far by the end of the night, with the sun still behind the hills.
const first_light = 0.62

live night_spent = F64(night_minutes - game.night.minutes_left) / F64(night_minutes)
live dawn = if game.is_sung { 1.0 } else { first_light * @night_spent }

live company: Text = if game.is_practice {
  "alone in the valley"
} else {
  "across the valley from the {game.rivals.title}"
}

fn mood_of(side: Side) -> Mood {
  if stage.is_singing { return :calm }
  duel = game.duel else return if game.song_of(side).is_flawless() { :calm } else { :awkward }
  match duel.outcome() {
    :won => if side == :ours { :proud } else { :glum }
    :tied => :calm
    :lost => if side == :ours { :glum } else { :proud }
  }
}

table coats(pair: Neighbors) -> (Literal, Literal) {
  :lar     => ("#7a5236", "#e6d2a8")
  :agile   => ("#5a3b2e", "#b07a4a")
  :silvery => ("#9aa3ad", "#c3c8cf")
  :hoolock => ("#45404a", "#b9855a")
  :crested => ("#45404a", "#f0a94a")
  :siamang => ("#403a46", "#403a46")
}

pub view Scene() {
  <section class="scene" style.--dawn={@dawn}>
    <header>
      <h1>"Gibbon Duet " <em>"at Sunrise"</em></h1>
      <p>"Every call from one must fit every answer from the other."</p>
    </header>
    <svg
      viewBox="0 40 800 760"
      preserveAspectRatio="xMidYMax meet"
      role="img"
      aria-label="Kiri and Mali hang from a branch, {@company}"
    >
      <Sky/>
      <Hills/>
      <NeighborsTree/>
      if not game.is_practice {
        <g transform="translate(660 528) scale(0.52)">
          <Couple side={:theirs} coats={coats(game.rivals)} mood={mood_of(:theirs)}/>
        </g>
      }
      <HomeTree/>
      <Fireflies count={game.song.score()}/>
      <g transform="translate(335 286) scale(1.1)">
        <Couple side={:ours} coats={("#262433", "#d8923c")} mood={mood_of(:ours)}/>
      </g>
      <Undergrowth/>
    </svg>
  </section>
}
