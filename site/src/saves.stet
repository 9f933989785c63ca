// Keeps the three saves in step with each other and with other tabs. The season, the songbook and
// the practice are saved apart, so that damage to one doesn't cost the others.
//
// Each public function here is the whole of one press. It catches up with the saves, and then makes
// its change only to the game that the player was looking at. Even one that changes nothing has
// caught up, so a second call in the same press would change a game that nobody has seen.
import ./changes { Change, Outcome }
import ./commentary { fall_quiet }
import ./losses { Loss }
import ./practice { Practice }
import ./saved_practice
import ./saved_season
import ./saved_songbook
import ./songbook { NightId }
import ./stage

// While there's a practice, the page shows that in place of the morning.
pub live night_id = if saved_practice.current is some(it) {
  NightId.practice(it.id)
} else {
  NightId.morning(saved_season.current.morning())
}

// What the last press gave up, if it found another tab's game in the way of unsaved moves.
var given_up = List<Loss>()

pub live lost = saved_season.lost + saved_practice.lost + @given_up + saved_songbook.lost

pub fn change_the_night(change: Change) -> Outcome {
  if not catch_up() { return hold_back(change) }
  outcome = match @night_id {
    :morning(number) => saved_season.change(number, it => change.make(edit it))
    :practice(id) => saved_practice.change(id, it => change.make(edit it))
  }

  // A song is filed as soon as it's sung, so that it outlasts any damage to its night.
  if outcome == :made and change is :sing(_) { saved_songbook.file_the_songs() }
  outcome
}

// Tries the change on a copy of the practice, so that a full song still refuses it for being full.
fn hold_back(change: Change) -> Outcome {
  var trial = copy saved_practice.current else return :overtaken
  if change.make(edit trial) is :refused(why) { :refused(why) } else { :overtaken }
}

pub fn start_next_morning() -> Outcome {
  if not catch_up() { return :overtaken }
  saved_season.change(saved_season.current.morning(), it => {
    it.start_next_morning()
    :made
  })
}

// With none, this goes back to the morning.
pub fn replace_the_practice(next: Practice?) -> Outcome {
  // The player has agreed to lose only what they've seen.
  seen = copy saved_practice.current
  if catch_up() { saved_practice.replace(seen, next) } else { :overtaken }
}

// Returns whether the press may go on. If not, the page first has to show what it has found.
fn catch_up() -> Bool {
  (shown, told) = (@night_id, @lost)

  // Once a save has failed, its slot hears no other tab, so saving has to come before reading.
  save_the_unsaved()
  read_the_saves()

  // Tidying up wipes out some losses, so it waits for a press that's made with those in view.
  has_news = @lost.any(loss => loss.is_cleared_by_catching_up() and not told.has(loss))
  if @night_id != shown or has_news { return false }
  tidy_up()
  true
}

// A slot that has failed won't `change` a text that another tab has written since. So each save
// reads the stored text, and settles between that and its own.
fn save_the_unsaved() {
  // The season goes first, because the songbook has to know whose morning stands.
  their_season = saved_season.save_if_unsaved()
  saved_songbook.save_if_unsaved(their_season)
  their_practice = saved_practice.save_if_unsaved()
  stage.save_if_unsaved()

  has_given_way = their_season is not none or their_practice is not none
  @given_up = if has_given_way { [:unsaved_moves] } else { [] }
  if has_given_way { fall_quiet() }
}

// A tab that the browser had frozen may not have heard of other tabs' moves.
fn read_the_saves() {
  saved_season.read_again()
  saved_songbook.read_again()
  saved_practice.read_again()
}

fn tidy_up() {
  saved_practice.drop_if_lost()

  // The press may be about to drop a night whose song isn't in the saved book.
  saved_songbook.file_the_songs()
}
