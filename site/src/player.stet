// What the player's presses do. Each asks saves.stet for its change, and then says how that went.
import page
import ./calls { Call, Letters, Part }
import ./commentary { Remark, fall_quiet, say }
import ./game
import ./grid_scrolling { Grids }
import ./moves { Move }
import ./openings { Opening }
import ./practice { Practice }
import ./repertoire { Repertoire }
import ./saves
import ./stage

// Returns whether the gibbon learned the call.
pub fn teach(part: Part, typed: Str) -> Bool {
  call = Call.parse(part, typed) else {
    say(why_unreadable(part, typed))
    return false
  }

  if game.night.known.has(call) {
    say(:already_known(call))
    return false
  }

  if not play([:teach(call)]) { return false }
  introduce(call)
  true
}

fn why_unreadable(part: Part, typed: Str) -> Remark {
  if Call.parse(part.other(), typed) is some(call) { return :wrong_singer(call) }
  if typed.has('-') { :stray_hyphen(part) } else { :unreadable }
}

pub fn improvise(part: Part) {
  if play([:improvise(part)]) and game.night.known.last() is some(call) { introduce(call) }
}

pub fn set_aside(unwanted: [Call]) {
  stage.hush()
  play(unwanted.map(call => Move.set_aside(call)))
}

pub fn bring_back(call: Call) {
  if play([:bring_back(call)]) { introduce(call) }
}

// Returns whether the moves were made, and otherwise says why not.
fn play(take wanted: List<Move>) -> ignorable Bool {
  seen = copy game.practicing
  outcome = saves.change_the_night(:play(wanted))
  match outcome {
    :made => if commentary.remark == :full { say(:nothing) }
    :refused(:full) if game.practicing == seen => say(:full)
    // The page offers no other move that the rules refuse, so the night isn't as it was shown.
    :refused(_) | :overtaken => say(:overtaken)
  }

  outcome == :made
}

// Tries out a call that has just joined the song, and shows its first red pairing or its column.
fn introduce(call: Call) {
  try_out(call)
  column: Letters? = if call.part == :ending {
    call.letters
  } else {
    game.song.clashes(call).first()
  }

  if column is some(ending) { Grids.show_column(:ours, ending) }
}

pub fn try_out(call: Call) {
  say(:about(call))
  stage.try_out(:ours, game.song, call)
}

pub fn sing() {
  if saves.change_the_night(:sing(game.song)) == :made { give_concert() } else { say(:overtaken) }
}

pub fn give_concert() { stage.give_concert(game.song, game.their_song) }

pub fn start_next_morning() {
  fall_quiet()
  if saves.start_next_morning() != :made { say(:overtaken) }
}

// Drops any practice, for a new one from this opening, or else to go back to the morning. The new
// one starts with the calls of `built_on`, if that's given.
pub fn switch_to(next: Opening?, built_on: Repertoire? = none) {
  fall_quiet()
  started = if next is some(opening) { new_practice(opening, built_on) } else { none }
  if saves.replace_the_practice(started) != :made { say(:overtaken) }
}

fn new_practice(opening: Opening, built_on: Repertoire?) -> Practice {
  id = page.uuid()
  song = built_on else return Practice(id, opening)
  Practice.building_on(id, opening, song)
    else panic("the page offers no song that can't be built on")
}
