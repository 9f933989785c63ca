// The concert, and its verdict.
import icons { Icon }
import ./appraisal { Hints, Standing }
import ./game
import ./pairing_grid { PairingGrid }
import ./player
import ./practice_bar { BuildOn, GoBack }
import ./season { Duel }
import ./stage

pub view Sunrise(duel: Duel) {
  live is_outdated = duel.ours != game.song.score() or duel.theirs != game.their_song.score()

  <Verdict
    score={duel.ours}
    is_won={duel.outcome() == :won}
    program="The two pairs trade verses until every pairing has been sung."
  >
    view result() {
      <h2>{headline(duel)}</h2>
      <p>{explanation(duel)}</p>
      <Standing score={duel.ours}/>
      if @is_outdated {
        <p>
          "The word list has changed since sunrise. "
          "The result stands at {duel.ours} to {duel.theirs}, "
          "but the scoreboard, grids and encore follow the new list."
        </p>
      }
    }
    view buttons() {
      <button on.click={player.give_concert()}>
        <Icon name={icons.repeat}/>"Encore"
      </button>
      <button class="primary" on.click={player.start_next_morning()}>
        "Next morning"<Icon name={icons.arrow_right}/>
      </button>
    }
  </Verdict>
  <div class="songs">
    <div>
      <h3>"Kiri & Mali"</h3><PairingGrid grid={:ours} song={game.song} title="Your repertoire"/>
    </div>
    <div>
      <h3>"The {duel.rivals.title}"</h3>
      <PairingGrid grid={:theirs} song={game.their_song} title="The neighbors’ repertoire"/>
    </div>
  </div>
}

pub view PracticeSunrise(score: Size) {
  <Verdict score={score} program="Kiri and Mali sing every pairing, with the valley to themselves.">
    view result() {
      <h2>"{score.with_noun("word", "words")} in practice"</h2>
      if score == 0 { <p>"A song with a silence in it scores nothing."</p> }
      <Standing score={score}/>
      if score != game.song.score() {
        <p>"The word list has changed since this was sung, and the grid follows the new list."</p>
      }
    }
    view buttons() {
      <button class="primary" on.click={player.switch_to(game.night.opening)}>
        <Icon name={icons.rotate_ccw}/>"Try again"
      </button>
      <GoBack/>
    }
  </Verdict>
  <PairingGrid grid={:ours} song={game.song} title="Your repertoire"/>
}

// Shows only the program and Skip while the concert is on, so that nothing gives away its ending.
view Verdict(score: Size, program: Str, result: view(), buttons: view(), is_won: Bool = false) {
  <div class="verdict" class.won={is_won and not stage.is_concert} tabindex="-1">
    <div role="status">
      if stage.is_concert {
        <h2>"The sun is up"</h2>
        <p>{program}</p>
      } else {
        result()
      }
    </div>
    <div class="row">
      if stage.is_concert {
        <button class="end" on.click={stage.hush()}>
          <Icon name={icons.skip_forward}/>"Skip to the end"
        </button>
      } else {
        buttons()
        if score > 0 {
          <BuildOn on.click={player.switch_to(game.night.opening, built_on: game.song)}/>
        }
      }
    </div>
  </div>
  if not stage.is_concert and score > 0 { <Hints/> }
}

fn headline(duel: Duel) -> Text {
  match duel.outcome() {
    :won if duel.rivals.next() is none => "The whole valley is yours!"
    :won => "You outsang the {duel.rivals.title}!"
    :tied => "A dead heat"
    :lost => "The {duel.rivals.title} keep their tree"
  }
}

fn explanation(duel: Duel) -> Text {
  totals = "{duel.ours.with_noun("word", "words")} to {duel.theirs}."
  rematch = "They’ll be back tomorrow, with a new opening word."
  if duel.ours == 0 {
    return "A song with a silence in it scores nothing. {rematch}"
  }

  if duel.outcome() != :won { return "{totals} {rematch}" }
  next = duel.rivals.next()
    else return "{totals} No pair sings better, so now go for the medals in your songbook."
  "{totals} The {next.title} heard that, and they know more calls."
}
