import icons { Icon }
import ./game
import ./lesson_form { LessonForm }
import ./night { Night }
import ./pairing_grid { PairingGrid, SetAside }
import ./remarks { Remarks }
import ./scene { Scene }
import ./scoreboard { Scoreboard }
import ./speaker { Speaker, Synthesizer }
import ./stage
import ./sunrise { Sunrise }

with Speaker = Synthesizer {}

view Page() {
  <main id="top" class="dark">
    <Scene/>
    <section class="desk" tabindex="-1">
      <header class="row">
        <h2>"Morning {game.morning}"</h2>
        <SoundButton/>
      </header>
      <Scoreboard/>
      if game.duel is some(duel) { <Sunrise duel={duel}/> } else { <Night/> }
    </section>
  </main>
}

view SoundButton() {
  <button
    class="ghost icon"
    aria-label="Mute"
    aria-pressed={stage.is_muted}
    on.click={stage.toggle_sound()}
  >
    <Icon name={if stage.is_muted { icons.volume_x } else { icons.volume_2 }}/>
  </button>
}
