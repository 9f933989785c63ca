// The repertoire as a grid, with a row for each beginning and a column for each ending.
import icons { Icon }
import ./calls { Call, Pairing }
import ./duet { Side, Turn }
import ./game
import ./grid_scrolling { Grid, Grids }
import ./player
import ./repertoire { Repertoire, is_word }
import ./singers { label }
import ./sonogram { Sonogram }
import ./stage

task follow_the_song {
  run while stage.is_concert or stage.is_recital
  restart on stage.beat?.turn

  if stage.beat is some(beat) {
    Grids.show_column(grid_for(beat.turn), beat.turn.pairing.ending)
  }
}

// Returns the grid that has a turn which is being sung.
fn grid_for(turn: Turn) -> Grid {
  if stage.is_recital { :kept } else if turn.side == :ours { :ours } else { :theirs }
}

table side_of(grid: Grid) -> Side {
  :ours or :kept => :ours
  :theirs        => :theirs
}

pub view PairingGrid(grid: Grid, song: Repertoire, title: Str) {
  <div
    id="grid-{grid.name}"
    class="scroller {grid.name}"
    role="region"
    aria-label={title}
    tabindex="0"
  >
    <table>
      <thead>
        <tr>
          <td></td>
          for letters in song.endings {
            <th scope="col" data-ending={letters}>
              <CallTile grid={grid} song={song} call={Call { part: :ending, letters }}/>
            </th>
          }
        </tr>
      </thead>
      <tbody>
        for beginning in song.beginnings {
          <tr>
            <th scope="row">
              <CallTile
                grid={grid}
                song={song}
                call={Call { part: :beginning, letters: beginning }}
              />
            </th>
            for ending in song.endings {
              <Cell
                grid={grid}
                turn={Turn { side: side_of(grid), pairing: Pairing { beginning, ending } }}
              />
            }
          </tr>
        }
      </tbody>
    </table>
  </div>
}

view CallTile(grid: Grid, song: Repertoire, call: Call) {
  live is_rehearsing = grid != :kept and not game.is_sung

  fn hear() {
    if grid == :kept { return stage.recite_call(song, call) }
    if @is_rehearsing { player.try_out(call) } else { stage.try_out(side_of(grid), song, call) }
  }

  <div class="tile {call.part.name}" class.clashing={not song.clashes(call).is_empty()}>
    <button
      class="plain call"
      aria-label="Hear {label(call)}"
      disabled={stage.is_concert}
      on.click={hear()}
    >
      {label(call)}<Sonogram call={call}/>
    </button>
    if @is_rehearsing and not game.night.is_opening(call) {
      <button
        class="plain remove"
        aria-label="Set {label(call)} aside"
        on.click={player.set_aside([call])}
      >
        <Icon name={icons.x}/>
      </button>
    }
  </div>
}

view Cell(grid: Grid, turn: Turn) {
  live works = is_word(turn.pairing)

  <td
    class={if @works { "word" } else { "silence" }}
    class.sounding={stage.beat?.turn == turn and grid_for(turn) == grid}
    class.unsung={
      grid != :kept and stage.performance is some(:concert(sung)) and not sung.has(turn)
    }
  >
    if @works {
      {turn.pairing.spelling()}
    } else {
      <s>{turn.pairing.spelling()}</s>
      <span class="sr-only">" is not in the list"</span>
    }
  </td>
}

pub view SetAside() {
  live resting = game.night.known.filter(call => not game.night.sings(call))

  <div class="row aside" tabindex="-1">
    if not @resting.is_empty() { <span class="muted">"Set aside"</span> }
    for call in @resting key label(call) {
      <button
        class="small {call.part.name}"
        aria-label="Bring back {label(call)}"
        on.click={player.bring_back(call)}
      >
        <Icon name={icons.undo_2}/>{label(call)}
      </button>
    }
  </div>
}
