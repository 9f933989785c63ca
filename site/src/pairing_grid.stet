// The repertoire as a grid, with a row for each beginning and a column for each ending.
import icons { Icon }
import ./calls { Call, Pairing }
import ./duet { Side, Turn }
import ./game
import ./grid_scrolling { Grids }
import ./repertoire { Repertoire, is_word }
import ./singers { label }
import ./sonogram { Sonogram }
import ./stage

task follow_the_concert {
  run while stage.concert_so_far is not none
  restart on stage.beat?.turn

  if stage.beat is some(beat) { Grids.show_column(beat.turn.side, beat.turn.pairing.ending) }
}

pub view PairingGrid(side: Side, title: Str) {
  live song = game.song_of(side)

  <div
    id="grid-{side.name}"
    class="scroller {side.name}"
    role="region"
    aria-label={title}
    tabindex="0"
  >
    <table>
      <thead>
        <tr>
          <td></td>
          for letters in @song.endings {
            <th scope="col" data-ending={letters}>
              <CallTile side={side} call={Call { part: :ending, letters }}/>
            </th>
          }
        </tr>
      </thead>
      <tbody>
        for beginning in @song.beginnings {
          <tr>
            <th scope="row">
              <CallTile side={side} call={Call { part: :beginning, letters: beginning }}/>
            </th>
            for ending in @song.endings {
              <Cell turn={Turn { side, pairing: Pairing { beginning, ending } }}/>
            }
          </tr>
        }
      </tbody>
    </table>
  </div>
}

view CallTile(side: Side, call: Call) {
  <div
    class="tile {call.part.name}"
    class.clashing={not game.song_of(side).clashes(call).is_empty()}
  >
    <button
      class="plain call"
      aria-label="Hear {label(call)}"
      disabled={stage.concert_so_far is not none}
      on.click={if game.duel is none { game.try_out(call) } else { game.hear(side, call) }}
    >
      {label(call)}<Sonogram call={call}/>
    </button>
    if game.duel is none and not game.night.is_opening(call) {
      <button
        class="plain remove"
        aria-label="Set {label(call)} aside"
        on.click={game.set_aside([call])}
      >
        <Icon name={icons.x}/>
      </button>
    }
  </div>
}

view Cell(turn: Turn) {
  live works = is_word(turn.pairing)

  <td
    class={if @works { "word" } else { "silence" }}
    class.sounding={stage.beat?.turn == turn}
    class.unsung={stage.concert_so_far is some(sung) and not sung.has(turn)}
  >
    if @works {
      {turn.pairing.spelling()}
    } else {
      <s>{turn.pairing.spelling()}</s>
      <span class="sr-only">" is not in the list"</span>
    }
  </td>
}

pub view SetAside() {
  live resting = game.night.known.filter(call => not game.night.sings(call))

  <div class="row aside" tabindex="-1">
    if not @resting.is_empty() { <span class="muted">"Set aside"</span> }
    for call in @resting key label(call) {
      <button
        class="small {call.part.name}"
        aria-label="Bring back {label(call)}"
        on.click={game.bring_back(call)}
      >
        <Icon name={icons.undo_2}/>{label(call)}
      </button>
    }
  </div>
}
