import icons { Icon }
import widgets/dialog
import ./game
import ./grid_scrolling { DrawnGrids, Grids }
import ./help { Help }
import ./journal { Journal, Ladder }
import ./night { Night }
import ./practice_bar { PracticeBar }
import ./saves
import ./scene { Scene }
import ./scoreboard { Scoreboard }
import ./songbook_sheet { SongbookSheet }
import ./speaker { Speaker, Synthesizer }
import ./stage
import ./stray_presses { Clicks, PageClicks }
import ./sunrise { PracticeSunrise, Sunrise }

with Speaker = Synthesizer {}, Grids = DrawnGrids {}, Clicks = PageClicks {}

view Page() {
  <main id="top" class="dark" on.mount={Clicks.listen()}>
    <Scene/>
    <section class="desk" tabindex="-1">
      <Toolbar/>
      for loss in saves.lost key loss.news() {
        <p class="alert warning" role="alert">{loss.news()}</p>
      }
      if game.is_practice { <PracticeBar/> }
      <Scoreboard/>
      if game.duel is some(duel) {
        <Sunrise duel={duel}/>
      } else if game.practicing?.score is some(score) {
        <PracticeSunrise score={score}/>
      } else {
        // What was typed for one night isn't carried into a practice, or out of it.
        <Night key={game.practicing?.id else ""}/>
      }
      if not game.is_practice { <Ladder/> }
      <dialog.ConfirmDialog/>
    </section>
  </main>
}

type Sheet = help | journal | songbook

view Toolbar() {
  var open: Sheet? = none

  <header class="row">
    <h2>
      if game.is_practice { "Practice" } else { "Morning {game.morning}" }
    </h2>
    <button class="ghost small" on.click={@open = :help}>"How to play"</button>
    <button class="ghost small" on.click={@open = :journal}>"Journal"</button>
    <button class="ghost small" on.click={@open = :songbook}>"Songbook"</button>
    <SoundButton/>
  </header>
  if @open == :help { <Help on.close={@open = none}/> }
  if @open == :journal { <Journal on.close={@open = none}/> }
  if @open == :songbook { <SongbookSheet on.close={@open = none}/> }
}

view SoundButton() {
  <button
    class="ghost icon"
    aria-label="Mute"
    aria-pressed={stage.is_muted}
    on.click={stage.toggle_sound()}
  >
    <Icon name={if stage.is_muted { icons.volume_x } else { icons.volume_2 }}/>
  </button>
}
