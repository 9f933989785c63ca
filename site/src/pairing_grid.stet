// The repertoire as a grid, with a row for each beginning and a column for each ending.
import icons { Icon }
import ./calls { Call, Pairing }
import ./game
import ./repertoire { Repertoire, is_word }
import ./singers { label }
import ./sonogram { Sonogram }
import ./stage

pub view PairingGrid(song: Repertoire, title: Str) {
  <div class="scroller" role="region" aria-label={title} tabindex="0">
    <table>
      <thead>
        <tr>
          <td></td>
          for letters in song.endings {
            <th scope="col"><CallTile song={song} call={Call { part: :ending, letters }}/></th>
          }
        </tr>
      </thead>
      <tbody>
        for beginning in song.beginnings {
          <tr>
            <th scope="row">
              <CallTile song={song} call={Call { part: :beginning, letters: beginning }}/>
            </th>
            for ending in song.endings { <Cell pairing={Pairing { beginning, ending }}/> }
          </tr>
        }
      </tbody>
    </table>
  </div>
}

view CallTile(song: Repertoire, call: Call) {
  <div class="tile {call.part.name}" class.clashing={not song.clashes(call).is_empty()}>
    <button class="plain call" aria-label="Hear {label(call)}" on.click={game.try_out(call)}>
      {label(call)}<Sonogram call={call}/>
    </button>
    if not game.night.is_opening(call) {
      <button
        class="plain remove"
        aria-label="Set {label(call)} aside"
        on.click={game.set_aside([call])}
      >
        <Icon name={icons.x}/>
      </button>
    }
  </div>
}

view Cell(pairing: Pairing) {
  live works = is_word(pairing)

  <td
    class={if @works { "word" } else { "silence" }}
    class.sounding={stage.beat?.turn.pairing == pairing}
  >
    if @works {
      {pairing.spelling()}
    } else {
      <s>{pairing.spelling()}</s>
      <span class="sr-only">" is not in the list"</span>
    }
  </td>
}

pub view SetAside() {
  live resting = game.night.known.filter(call => not game.night.sings(call))

  <div class="row aside" tabindex="-1">
    if not @resting.is_empty() { <span class="muted">"Set aside"</span> }
    for call in @resting key label(call) {
      <button
        class="small {call.part.name}"
        aria-label="Bring back {label(call)}"
        on.click={game.bring_back(call)}
      >
        <Icon name={icons.undo_2}/>{label(call)}
      </button>
    }
  </div>
}
