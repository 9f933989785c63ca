import icons { Icon }
import ./calls { Part }
import ./game
import ./lesson_form { LessonForm }
import ./pairing_grid { PairingGrid, SetAside }
import ./remarks { Remarks }
import ./scene { Scene }
import ./speaker { Speaker, Synthesizer }
import ./stage

with Speaker = Synthesizer {}

view Page() {
  <main class="dark">
    <Scene/>
    <section class="desk">
      <p>"Score: " <b id="our-score">"{game.song.score()}"</b></p>
      <SoundButton/>
      <div class="lessons">
        for part in Part.all { <LessonForm part={part}/> }
      </div>
      <Remarks/>
      <PairingGrid song={game.song} title="Your repertoire"/>
      <SetAside/>
    </section>
  </main>
}

view SoundButton() {
  <button
    class="ghost icon"
    aria-label="Mute"
    aria-pressed={stage.is_muted}
    on.click={stage.toggle_sound()}
  >
    <Icon name={if stage.is_muted { icons.volume_x } else { icons.volume_2 }}/>
  </button>
}
