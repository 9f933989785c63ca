// The season so far: which neighbors have been outsung, and how each morning went.
import fields
import icons { Icon }
import extra/data_table
import widgets/dialog
import ./game
import ./neighbors { Neighbors }
import ./season { Duel }

data Entry { morning: Int, opening: Text, rivals: Text, ours: Int, theirs: Int, outcome: Text }
Entry is fields.Fields

fn entry_for(index: Int, duel: Duel) -> Entry {
  Entry {
    morning: index + 1,
    opening: duel.opening,
    rivals: duel.rivals.title,
    ours: duel.ours,
    theirs: duel.theirs,
    outcome: duel.outcome().name,
  }
}

pub view Journal(on.close) {
  live entries = List.filled_by(game.told_duels.size, i => entry_for(i, game.told_duels[i]))
  live columns = [
    data_table.column("morning", "Morning"),
    data_table.column("opening", "Opening"),
    data_table.column("rivals", "Neighbors"),
    data_table.column("ours", "You"),
    data_table.column("theirs", "They"),
    data_table.column("outcome", "Result"),
  ]
  live table = data_table.table(@entries, entry => "{entry.morning}", @columns)

  <dialog.Dialog class="sheet" aria-label="Journal" on.close={on.close()}>
    <h2>"Journal"</h2>
    if @entries.max_by(entry => entry.ours) is some(best) {
      <p>"Your best score is {best.ours}, on morning {best.morning}."</p>
    }
    <data_table.Table
      table={@table}
      label="Mornings"
      empty="Sing at sunrise to make the first entry."
      style.max-height="50dvh"
    />
    if not @entries.is_empty() { <data_table.Footer table={@table}/> }
    <button on.click={on.close()}>"Close"</button>
  </dialog.Dialog>
}

pub view Ladder() {
  <h3 id="ladder">"Neighbors to outsing"</h3>
  <ol aria-labelledby="ladder">
    for pair in Neighbors.all {
      is_beaten = game.told_duels.any(duel => duel.rivals == pair and duel.outcome() == :won)
      <li class.beaten={is_beaten} class.current={pair == game.rivals}>
        if is_beaten { <Icon name={icons.check}/> }
        <span class="title">{pair.title}</span>
        if is_beaten { <span class="sr-only">" (outsung)"</span> }
      </li>
    }
  </ol>
  if game.told_duels.any(duel => duel.rivals.next() is none and duel.outcome() == :won) {
    <small class="muted">
      "You’ve outsung them all. There’s a gold medal for each opening in the songbook."
    </small>
  }
}
