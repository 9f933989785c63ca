// Both pairs' scores, and the time that's left before sunrise.
import ./duet { Side }
import ./game
import ./rehearsal { lessons_in, night_minutes }
import ./stage

const sunrise_minute = 6 * 60

pub view Scoreboard() {
  <div class="scoreboard">
    <Score side={:ours} name="Kiri & Mali"/>
    <NightClock/>
    if game.is_practice {
      <p class="score best">
        <span>"Your best"</span>
        <b>"{game.best}"</b>
        <small>"from {game.night.opening.spelling()}"</small>
      </p>
    } else {
      <Score side={:theirs} name="The {game.rivals.title}"/>
    }
  </div>
}

view Score(side: Side, name: Str) {
  live song = game.song_of(side)
  live points = if stage.performance is some(:concert(sung)) {
    duet.tally(sung, side)
  } else {
    @song.score()
  }

  <p class="score {side.name}">
    <span>{name}</span>
    <b>"{@points}"</b>
    if stage.is_concert {
      <small>"words so far"</small>
    } else if not @song.is_flawless() {
      <small class="flawed">{@song.silences().with_noun("silence", "silences")}</small>
    } else if side == :theirs and game.duel is none {
      <small>"words to beat"</small>
    } else {
      <small>"{@song.beginnings.size} × {@song.endings.size}, all words"</small>
    }
  </p>
}

view NightClock() {
  live minutes_left: Int = if game.is_sung { 0 } else { game.night.minutes_left }
  live now = sunrise_minute - @minutes_left
  live lessons = lessons_in(@minutes_left)

  <p class="clock">
    <b>"{@now / 60}:{(@now % 60).zero_pad(2)} a.m."</b>
    <span class="track">
      <span style.width="{100 - 100 * @minutes_left / night_minutes}%"></span>
    </span>
    <small>
      if @lessons == 0 { "Sunrise" } else { "{@lessons.with_noun("lesson", "lessons")} left" }
    </small>
  </p>
}
