// The concert, and its verdict.
import icons { Icon }
import ./appraisal { Hints, Standing }
import ./game
import ./pairing_grid { PairingGrid }
import ./practice_bar { BuildOn, GoBack }
import ./season { Duel }
import ./stage

pub view Sunrise(duel: Duel) {
  live is_singing = stage.is_concert
  live is_outdated = duel.ours != game.song.score() or duel.theirs != game.their_song.score()

  <div class="verdict" class.won={not @is_singing and duel.outcome() == :won} tabindex="-1">
    <div role="status">
      if @is_singing {
        <h2>"The sun is up"</h2>
        <p>"The two pairs trade verses until every pairing has been sung."</p>
      } else {
        <h2>{headline(duel)}</h2>
        <p>{explanation(duel)}</p>
        <Standing score={duel.ours}/>
        if @is_outdated {
          <p>
            "The word list has changed since sunrise. "
            "The result stands at {duel.ours} to {duel.theirs}, "
            "but the scoreboard, grids and encore follow the new list."
          </p>
        }
      }
    </div>
    <div class="row">
      if @is_singing {
        <Skip/>
      } else {
        <button on.click={stage.give_concert(game.song, game.their_song)}>
          <Icon name={icons.repeat}/>"Encore"
        </button>
        <button class="primary" on.click={game.start_next_morning()}>
          "Next morning"<Icon name={icons.arrow_right}/>
        </button>
        if duel.ours > 0 { <BuildOn on.click={build_on_the_song()}/> }
      }
    </div>
  </div>
  if not @is_singing and duel.ours > 0 { <Hints/> }
  <div class="songs">
    <div>
      <h3>"Kiri & Mali"</h3><PairingGrid grid={:ours} song={game.song} title="Your repertoire"/>
    </div>
    <div>
      <h3>"The {duel.rivals.title}"</h3>
      <PairingGrid grid={:theirs} song={game.their_song} title="The neighbors’ repertoire"/>
    </div>
  </div>
}

pub view PracticeSunrise(score: Size) {
  live is_singing = stage.is_concert

  <div class="verdict" tabindex="-1">
    <div role="status">
      if @is_singing {
        <h2>"The sun is up"</h2>
        <p>"Kiri and Mali sing every pairing, with the valley to themselves."</p>
      } else {
        <h2>"{score.with_noun("word", "words")} in practice"</h2>
        if score == 0 { <p>"A song with a silence in it scores nothing."</p> }
        <Standing score={score}/>
        if score != game.song.score() {
          <p>"The word list has changed since this was sung, and the grid follows the new list."</p>
        }
      }
    </div>
    <div class="row">
      if @is_singing {
        <Skip/>
      } else {
        <button class="primary" on.click={game.switch_to(game.night.opening)}>
          <Icon name={icons.rotate_ccw}/>"Try again"
        </button>
        <GoBack/>
        if score > 0 { <BuildOn on.click={build_on_the_song()}/> }
      }
    </div>
  </div>
  if not @is_singing and score > 0 { <Hints/> }
  <PairingGrid grid={:ours} song={game.song} title="Your repertoire"/>
}

fn build_on_the_song() { game.switch_to(game.night.opening, built_on: game.song) }

view Skip() {
  <button class="end" on.click={stage.hush()}>
    <Icon name={icons.skip_forward}/>"Skip to the end"
  </button>
}

fn headline(duel: Duel) -> Text {
  match duel.outcome() {
    :won if duel.rivals.next() is none => "The whole valley is yours!"
    :won => "You outsang the {duel.rivals.title}!"
    :tied => "A dead heat"
    :lost => "The {duel.rivals.title} keep their tree"
  }
}

fn explanation(duel: Duel) -> Text {
  totals = "{duel.ours.with_noun("word", "words")} to {duel.theirs}."
  rematch = "They’ll be back tomorrow, with a new opening word."
  if duel.ours == 0 {
    return "A song with a silence in it scores nothing. {rematch}"
  }

  if duel.outcome() != :won { return "{totals} {rematch}" }
  next = duel.rivals.next()
    else return "{totals} No pair sings better, so now go for the medals in your songbook."
  "{totals} The {next.title} heard that, and they know more calls."
}
