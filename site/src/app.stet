import ./calls { Part }
import ./game
import ./lesson_form { LessonForm }
import ./pairing_grid { PairingGrid, SetAside }
import ./remarks { Remarks }
import ./scene { Scene }

view Page() {
  <main class="dark">
    <Scene/>
    <section class="desk">
      <p>"Score: " <b id="our-score">"{game.song.score()}"</b></p>
      <div class="lessons">
        for part in Part.all { <LessonForm part={part}/> }
      </div>
      <Remarks/>
      <PairingGrid song={game.song} title="Your repertoire"/>
      <SetAside/>
    </section>
  </main>
}
