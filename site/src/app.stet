import icons { Icon }
import widgets/dialog
import ./game
import ./grid_scrolling { DrawnGrids, Grids }
import ./help { Help }
import ./journal { Journal, Ladder }
import ./night { Night }
import ./practice_bar { PracticeBar }
import ./scene { Scene }
import ./scoreboard { Scoreboard }
import ./songbook { Loss }
import ./songbook_sheet { SongbookSheet }
import ./speaker { Speaker, Synthesizer }
import ./stage
import ./stray_presses { Clicks, PageClicks }
import ./sunrise { PracticeSunrise, Sunrise }

with Speaker = Synthesizer {}, Grids = DrawnGrids {}, Clicks = PageClicks {}

view Page() {
  <main id="top" class="dark" on.mount={Clicks.listen()}>
    <Scene/>
    <section class="desk" tabindex="-1">
      <Toolbar/>
      if game.is_save_lost {
        <p class="alert warning" role="alert">
          "Your saved game couldn’t be read, so this is a new one. Your first move will replace it."
        </p>
      }
      if game.is_result_in_doubt {
        <p class="alert warning" role="alert">
          "The end of your saved game couldn’t be read, so this morning starts again. "
          "Its night and any result were lost, and the results before it are kept."
        </p>
      } else if game.is_night_lost {
        <p class="alert warning" role="alert">
          "Your saved night couldn’t be read. Only the night was lost, and your results are kept."
        </p>
      }
      if game.is_practice_lost {
        <p class="alert warning" role="alert">
          "Your saved practice was lost, so you’re back at the morning."
        </p>
      }
      if game.is_unsaved_lost {
        <p class="alert warning" role="alert">
          "Another tab’s game has replaced moves that this one couldn’t save. Your best songs are kept."
        </p>
      }
      for loss in game.losses key news_of(loss) {
        <p class="alert warning" role="alert">{news_of(loss)}</p>
      }
      if game.is_practice { <PracticeBar/> }
      <Scoreboard/>
      if game.duel is some(duel) {
        <Sunrise duel={duel}/>
      } else if game.practicing?.score is some(score) {
        <PracticeSunrise score={score}/>
      } else {
        // What was typed for one night isn't carried into a practice, or out of it.
        <Night key={game.practicing?.id else ""}/>
      }
      if not game.is_practice { <Ladder/> }
      <dialog.ConfirmDialog/>
    </section>
  </main>
}

fn news_of(loss: Loss) -> Text {
  match loss {
    :song(opening) =>
      "Your kept song from {opening} couldn’t be read, and was lost. Its score stands."
    :best(opening) => "A kept song from {opening} didn’t match its score, so it was lost, and your best may be lower."
    :something => "Part of your songbook couldn’t be read, so a song or a score from practice may have been lost."
  }
}

type Sheet = help | journal | songbook

view Toolbar() {
  var open: Sheet? = none

  <header class="row">
    <h2>
      if game.is_practice { "Practice" } else { "Morning {game.morning}" }
    </h2>
    <button class="ghost small" on.click={@open = :help}>"How to play"</button>
    <button class="ghost small" on.click={@open = :journal}>"Journal"</button>
    <button class="ghost small" on.click={@open = :songbook}>"Songbook"</button>
    <SoundButton/>
  </header>
  if @open == :help { <Help on.close={@open = none}/> }
  if @open == :journal { <Journal on.close={@open = none}/> }
  if @open == :songbook { <SongbookSheet on.close={@open = none}/> }
}

view SoundButton() {
  <button
    class="ghost icon"
    aria-label="Mute"
    aria-pressed={stage.is_muted}
    on.click={stage.toggle_sound()}
  >
    <Icon name={if stage.is_muted { icons.volume_x } else { icons.volume_2 }}/>
  </button>
}
