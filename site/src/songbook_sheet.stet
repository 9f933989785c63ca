// The songbook, as the player sees it.
import fields
import icons { Icon }
import extra/data_table
import widgets/dialog
import ./appraisal { Award }
import ./calls { Pairing }
import ./game
import ./medals
import ./openings
import ./pairing_grid { PairingGrid }
import ./perfect
import ./practice { Obstacle }
import ./practice_bar { BuildOn }
import ./rehearsal { can_carry, max_calls }
import ./repertoire { Repertoire }
import ./stage

// `best` is 0 if there's none.
data Line { opening: Text, position: Size, perfect: Size, best: Size }
Line is fields.Fields

fn line_for(position: Size) -> Line {
  opening = openings.all[position]
  Line {
    opening: opening.spelling(),
    position,
    perfect: perfect.score(opening) else panic("each of the game's openings has a perfect score"),
    best: game.told_book.best_score(opening.spelling()),
  }
}

fn kept_song(opening: Str) -> Repertoire? {
  if game.told_book.best(opening)?.song is some(:kept(song)) { song } else { none }
}

table explain(obstacle: Obstacle) -> Str {
  :still_to_sing => "It’s this morning’s, so sing that first."
  :never_sung    => "Not yet sung at a sunrise."
}

// Says why a kept song can't be built on.
fn reason_not_to_build(opening: Pairing, song: Repertoire) -> Text? {
  if song.call_count() > max_calls {
    return "You can’t build on this song, since it has {song.call_count()} calls, "
      + "and a song is now full at {max_calls}."
  }

  if game.obstacle_to(opening.spelling()) is some(obstacle) {
    return "You can’t build on this song until {opening.spelling()} can be practiced. {explain(obstacle)}"
  }

  if stage.is_concert { return "You can build on this song after the verdict." }
  if can_carry(opening, song) { return none }
  "You can’t build on this song, since no night from {opening.spelling()} could have sung it."
}

pub view SongbookSheet(on.close) {
  var chosen: Pairing? = none

  fn put_away() {
    if stage.is_recital { stage.hush() }
    @chosen = none
  }

  fn close() {
    put_away()
    on.close()
  }

  fn start_practice(opening: Pairing, built_on: Repertoire? = none) {
    close()
    practice_bar.switch_if_sure(opening, built_on: built_on)
  }

  <dialog.Dialog class="sheet songbook" aria-label="Songbook" on.close={close()}>
    <div class="pages">
      if @chosen is some(opening) and kept_song(opening.spelling()) is some(song) {
        <KeptSong
          opening={opening}
          song={song}
          on.back={put_away()}
          on.build={start_practice(opening, built_on: copy song)}
        />
      } else {
        <Contents on.choose={@chosen = value} on.practice={start_practice(value)}/>
      }
    </div>
    <button on.click={close()}>"Close"</button>
  </dialog.Dialog>
}

view Contents(on.choose: Pairing, on.practice: Pairing) {
  live lines = List.filled_by(openings.all.size, line_for)
  live columns = [
    data_table.column("opening", "Opening", sortable: false),
    data_table.column("perfect", "Perfect", sortable: false),
    data_table.column("best", "Best", sortable: false),
    data_table.column("medal", "Medal", has_data: false),
    data_table.column("song", "Song", has_data: false),
    data_table.column("practice", "Practice", cell_class: "wrap", has_data: false),
  ]
  live table = data_table.table(@lines, line => line.opening, @columns)

  <h2 tabindex="-1" autofocus>"Songbook"</h2>
  <p>"Bronze takes half of the perfect score, silver three quarters, and gold all of it."</p>
  <data_table.Table table={@table} label="Openings">
    view cell(line, field) {
      match field {
        "best" if line.best == 0 => "None"
        "medal" => <Award medal={medals.earned(line.best, line.perfect)}/>
        "song" => if kept_song(line.opening) is not none {
          <button
            class="small"
            aria-label="See your song from {line.opening}"
            on.click={on.choose(openings.all[line.position])}
          >
            "See"
          </button>
        } else if line.best > 0 {
          <span class="muted">"Not kept"</span>
        }
        "practice" => match game.obstacle_to(line.opening) {
          some(obstacle) => <span class="muted">{explain(obstacle)}</span>
          none => <button
            class="small"
            aria-label="Practice {line.opening}"
            on.click={on.practice(openings.all[line.position])}
          >
            "Practice"
          </button>
        }
        else => "{@table.cell_text(line, field)}"
      }
    }
  </data_table.Table>
}

view KeptSong(opening: Pairing, song: Repertoire, on.back, on.build) {
  live why_not = reason_not_to_build(opening, song)

  <h2 tabindex="-1" autofocus>"Your best from {opening.spelling()}"</h2>
  <p>
    "{song.score().with_noun("word", "words")}, {song.beginnings.size} by {song.endings.size}."
    if stage.is_muted { " The sound is muted." }
  </p>
  <div class="row">
    <button on.click={on.back()}><Icon name={icons.arrow_left}/>"All openings"</button>
    <button
      class="primary"
      disabled={stage.is_concert}
      on.click={if stage.is_recital { stage.hush() } else { stage.recite(song) }}
    >
      if stage.is_recital {
        <Icon name={icons.square}/>"Stop"
      } else {
        <Icon name={icons.play}/>"Play"
      }
    </button>
    <BuildOn disabled={@why_not is not none} on.click={on.build()}/>
  </div>
  if @why_not is some(reason) { <p class="why-not">{reason}</p> }
  <div class="kept-song"><PairingGrid grid={:kept} song={song} title="Your best song"/></div>
}
