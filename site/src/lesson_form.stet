// The form by which the player teaches one of the gibbons.
import ./calls { Part }
import ./game
import ./singers

table example(part: Part) -> Str {
  :beginning => "B, ST, CL…"
  :ending    => "AND, ING…"
}

pub view LessonForm(part: Part) {
  var typed = ""
  live is_too_late = not game.night.has_time_for(:taught)

  <form class={part.name} on.submit={if game.teach(part, @typed) { @typed = "" }}>
    <label for="new-{part.name}"><b>{singers.name(part)}</b>" sings {part.name}s"</label>
    <div class="entry">
      <input
        id="new-{part.name}"
        value={edit @typed}
        placeholder={example(part)}
        disabled={@is_too_late}
        autocomplete="off"
        autocapitalize="characters"
        spellcheck="false"
      />
      <button aria-label="Teach {singers.name(part)}" disabled={@is_too_late}>"Teach"</button>
    </div>
  </form>
}
