// What a verdict says of the song itself: how near it came to perfect, and what it missed.
import icons { Icon }
import ./calls { Call, Part }
import ./game
import ./hints
import ./medals { Medal }
import ./perfect
import ./rehearsal { max_calls }
import ./singers { label }

pub view Standing(score: Size) {
  if perfect.score(game.night.opening) is some(most) {
    <p class="standing">
      <Award medal={medals.earned(score, most)}/>
      " {score} out of a perfect {most}. "
      if game.told_book.is_new_best(game.night_id) {
        <b>"A new best!"</b>
      } else if score > 0 {
        "Not a new best: yours is {game.best}."
      } else {
        "Not a new best."
      }
    </p>
  }
  if game.night.is_full() {
    <p class="full">"The song was full, at {max_calls} calls, so there was no room for another."</p>
  }
}

pub view Award(medal: Medal?) {
  if medal is some(won) {
    <span class="medal {won.name}"><Icon name={icons.medal}/>{won.title}</span>
  } else {
    <span class="medal">"No medal"</span>
  }
}

// These come after the verdict's buttons, and a long list scrolls.
pub view Hints() {
  <div class="hints" role="region" aria-label="What you missed" tabindex="0">
    <h3>"What you missed"</h3>
    <InTheWay/>
    for part in Part.all { <WouldFit part={part}/> }
  </div>
}

view WouldFit(part: Part) {
  live missed = hints.would_fit(game.night, part)

  <p class="missed {part.name}">
    <b>"{singers.name(part)}: "</b>
    if @missed.is_empty() {
      "No other {part.name} would have fitted."
    } else {
      "{@missed.size.with_noun(part.name, "{part.name}s")} would have fitted: "
      <Calls list={@missed}/>
    }
  </p>
}

view InTheWay() {
  live worst = hints.most_in_the_way(game.night)

  if @worst is some(call) {
    <p class="in-the-way {call.part.name}">
      <b>{label(call)}</b>
      " was most in the way. It kept out "
      <Calls list={hints.kept_out(game.night, call)}/>
    </p>
  }
}

// Ends a sentence with these calls. In plain text, a line could break at an ending's hyphen.
view Calls(list: List<Call>) {
  for i, call in list key i {
    <span class="whole">{label(call)}</span>
    if i == list.size - 1 { "." } else if i == list.size - 2 { " and " } else { ", " }
  }
}
