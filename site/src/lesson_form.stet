// The form by which the player teaches one of the gibbons.
import ./calls { Part }
import ./game
import ./improvising { fitting_calls }
import ./player
import ./rehearsal { improvising_lessons }
import ./singers
import ./stray_presses { single_presses }

table example(part: Part) -> Str {
  :beginning => "B, GR…"
  :ending    => "ING…"
}

pub view LessonForm(part: Part) {
  var typed = ""
  live improvise_presses = single_presses()
  live is_too_late = not game.night.has_time_for(:taught)
  live is_full = game.night.is_full()
  live still_fit = fitting_calls(game.song, part).count(call => not game.night.known.has(call))

  <form class={part.name} on.submit={if player.teach(part, @typed) { @typed = "" }}>
    <label for="new-{part.name}"><b>{singers.name(part)}</b>" sings {part.name}s"</label>
    <div class="entry">
      <input
        id="new-{part.name}"
        value={edit @typed}
        placeholder={example(part)}
        disabled={@is_too_late}
        autocomplete="off"
        autocapitalize="characters"
        spellcheck="false"
      />
      <button aria-label="Teach {singers.name(part)}" disabled={@is_too_late}>"Teach"</button>
    </div>
    <div class="ideas">
      <small>
        if @is_full {
          "The song is full"
        } else if @still_fit == 0 {
          "No new {part.name} fits"
        } else {
          "{@still_fit} more would fit"
        }
      </small>
      <button
        type="button"
        class="link"
        aria-label="Let {singers.name(part)} improvise, for {improvising_lessons} lessons"
        disabled={@is_full or @still_fit == 0 or not game.night.has_time_for(:improvised)}
        on.click={if @improvise_presses.admit() { player.improvise(part) }}
        // A browser clicks again and again for as long as Enter is held.
        on.keydown={if event.key == "Enter" and event.repeat { event.prevent_default() }}
      >
        "Improvise ({improvising_lessons} lessons)"
      </button>
    </div>
  </form>
}
