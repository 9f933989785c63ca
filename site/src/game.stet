// The state of the game, which the browser saves, and the player's moves.
import page
import storage
import ./calls { Call, Letters, Part }
import ./changes { Change, Outcome }
import ./duet { Side }
import ./grid_scrolling { Grids }
import ./losses { Loss }
import ./moves { Move }
import ./openings { Opening }
import ./practice { Obstacle, Practice, Practicing }
import ./repertoire { Repertoire }
import ./salvage { Salvage }
import ./season { Season }
import ./songbook { NightId, Songbook }
import ./songbook_salvage
import ./stage

// What the page has to say about the player's last move.
pub type Remark =
  | nothing
  | about(Call)
  | already_known(Call)
  | wrong_singer(Call)
  | stray_hyphen(Part)
  | unreadable
  | full
  | overtaken

const save_key = "season"
const book_key = "songbook"
const practice_key = "practice"

live saved =
  storage.slot(save_key, Season(), from_text: salvage.whole, on.outside_change: fall_quiet())

// The slot can't read a text whose night is damaged, so that's read here, whenever it may be new.
var salvaged = read_salvage()
live other_tabs = storage.watch(save_key, on.outside_change: salvage_again())

// A tab that had read the game before its text was damaged still has it, and so has lost nothing,
// unless the text has a result that's news to it.
live rescue = if @salvaged is some(kept)
    and not (@saved.found?.has_the_results_of(kept.season) else false) {
  kept
} else {
  none
}

live current = @rescue?.season else @saved.value

live season_losses: List<Loss> = if @rescue is some(kept) {
  if kept.may_lack_a_result { [:night_and_any_result] } else { [:night] }
} else if @saved.is_unreadable and @saved.value == Season() {
  [:season]
} else {
  []
}

// These are saved apart from the season, so that damage to one doesn't cost the others.
live saved_book = storage.slot(book_key, Songbook(), from_text: songbook_salvage.read)

live saved_practice = storage.slot(
  practice_key,
  Practicing.idle,
  from_text: practice.read,
  on.outside_change: fall_quiet(),
)

// What was stored as the last move began, which tells whether another tab has saved since.
var practice_text: Text? = none

// What the last press gave up, if it found another tab's game in the way of unsaved moves.
var unsaved_losses = List<Loss>()

// While there's a practice, the page shows that in place of the morning.
pub live practicing: Practice? = if @saved_practice.value is :under_way(it) and is_allowed(it) {
  it
} else {
  none
}

pub live is_practice = @practicing is not none

live practice_losses: List<Loss> = if @saved_practice.value == :idle or @is_practice {
  []
} else {
  [:practice]
}

// A season that was saved before there was a songbook has results that aren't in it yet.
live book = filed(@saved_book.value, @current, @practicing)

// A damaged song is no loss if it's been beaten, or if its night still has it.
live book_losses = @book.losses
  .filter(loss => not (loss is :song(word) and @book.best(word)?.song is some(:kept(_))))
  .map(loss => Loss.in_songbook(loss))

pub live all_losses = @season_losses + @practice_losses + @unsaved_losses + @book_losses

pub var remark = Remark.nothing

pub live night = @practicing?.night else @current.night
pub live song = @night.repertoire()
pub live rivals = @current.rivals()
pub live duel = if @is_practice { none } else { @current.today }
pub live is_sung = @duel is not none or @practicing?.score is not none
pub live duels = @current.duels()
pub live morning = @current.morning()

pub live night_id = if @practicing is some(it) {
  NightId.practice(it.id)
} else {
  NightId.morning(@morning)
}

// Today's result is recorded before the first note, but isn't told until the verdict.
live is_morning_concert = stage.is_concert and not @is_practice
pub live told_duels = if @is_morning_concert { @current.earlier } else { @duels }
pub live told_book = if stage.is_concert { @book.without(@night_id) } else { @book }

pub live best = @told_book.best_score(@night.opening.spelling())

// The opening has a live value of its own so that the neighbors don't rehearse again at every move.
live opening = @night.opening
pub live their_song = if @is_practice { repertoire.silent } else { @rivals.song(@opening) }

pub fn song_of(side: Side) -> Repertoire {
  if side == :ours { @song } else { @their_song }
}

fn filed(take book: Songbook, season: Season, latest: Practice?) -> Songbook {
  book.file(season, practice: latest)
  book
}

// Damage to the season can bring on the morning that has a practice's opening, or lose its result.
fn is_allowed(started: Practice) -> Bool {
  practice.obstacle(started.night.opening.spelling(), @duels, @current.unsung_opening()) is none
}

// Says why this opening can't be practiced.
pub fn obstacle_to(word: Str) -> Obstacle? {
  unsung = if @is_morning_concert {
    @current.night.opening.spelling()
  } else {
    @current.unsung_opening()
  }

  practice.obstacle(word, @told_duels, unsung)
}

// Returns whether the gibbon learned the call.
pub fn teach(part: Part, typed: Str) -> Bool {
  call = Call.parse(part, typed) else {
    @remark = why_unreadable(part, typed)
    return false
  }

  if @night.known.has(call) {
    @remark = :already_known(call)
    return false
  }

  if not play([:teach(call)]) { return false }
  introduce(call)
  true
}

fn why_unreadable(part: Part, typed: Str) -> Remark {
  if Call.parse(part.other(), typed) is some(call) { return :wrong_singer(call) }
  if typed.has('-') { :stray_hyphen(part) } else { :unreadable }
}

pub fn improvise(part: Part) {
  if play([:improvise(part)]) and @night.known.last() is some(call) { introduce(call) }
}

pub fn set_aside(unwanted: [Call]) {
  stage.hush()
  play(unwanted.map(call => Move.set_aside(call)))
}

pub fn bring_back(call: Call) {
  if play([:bring_back(call)]) { introduce(call) }
}

// Tries out a call that has just joined the song, and shows its first red pairing or its column.
fn introduce(call: Call) {
  try_out(call)
  column: Letters? = if call.part == :ending { call.letters } else { @song.clashes(call).first() }
  if column is some(ending) { Grids.show_column(:ours, ending) }
}

pub fn try_out(call: Call) {
  @remark = :about(call)
  stage.try_out(:ours, @song, call)
}

pub fn sing() {
  if change_the_night(:sing(@song)) != :made {
    @remark = :overtaken
    return
  }

  save_the_songs()
  stage.give_concert(@song, @their_song)
}

pub fn start_next_morning() {
  fall_quiet()
  shown = @morning
  is_done = catch_up()
    and change_the_season(shown, it => {
      it.start_next_morning()
      :made
    }) == :made

  if not is_done { @remark = :overtaken }
}

// Drops any practice, for a new one from this opening, or else to go back to the morning. The new
// one starts with the calls of `built_on`, if that's given.
pub fn switch_to(next: Opening?, built_on: Repertoire? = none) {
  // The player has agreed to lose only what they've seen.
  shown = @practicing
  fall_quiet()
  is_current = catch_up()
  is_barred = next is some(word) and obstacle_to(word.spelling()) is not none
  id = page.uuid()
  is_done = is_current and not is_barred and @saved_practice.change(it => {
    if it.practice() != shown { return false }
    it = match (next, built_on) {
      (none, _) => :idle
      (some(word), none) => :under_way(Practice(id, word))
      (some(word), some(song)) => :under_way(Practice.building_on(id, word, song) else return false)
    }

    true
  })

  if not is_done { @remark = :overtaken }
}

fn fall_quiet() {
  @remark = :nothing
  stage.hush()
}

fn read_salvage() -> Salvage? { salvage.from(try Storage.get(:local, save_key)) }

fn salvage_again() {
  @salvaged = read_salvage()
  if @rescue is not none { fall_quiet() }
}

// Returns whether the moves were made, and otherwise says why not.
fn play(take wanted: List<Move>) -> ignorable Bool {
  seen = copy @practicing
  match change_the_night(:play(wanted)) {
    :made => {
      if @remark == :full { @remark = :nothing }
      return true
    }
    :refused(:full) if @practicing == seen => @remark = :full
    // The page offers no other move that the rules refuse, so another tab has changed the night.
    :refused(_) | :overtaken => @remark = :overtaken
  }

  false
}

fn save_the_songs() {
  (season, latest) = (@current, @practicing)
  @saved_book.change(it => {
    it.file(season, practice: latest)
    it.forget_the_losses()
  })
}

// Once a save has failed, its slot hears no other tab, and `change` won't save over what one has
// written. So this reads the stored texts, and settles between theirs and ours.
fn save_the_unsaved() {
  their_season = if @saved.has_failed { newer_season() } else { none }
  if @saved.has_failed { @saved.set(their_season else @saved.value) }

  if @saved_book.has_failed {
    var ours = copy @saved_book.value
    if their_season is some(theirs) { ours.forget(:morning(theirs.morning())) }
    if Storage.get(:local, book_key) is some(text) and songbook_salvage.read(text) is some(theirs) {
      ours.merge(theirs)
    }

    @saved_book.set(ours)
  }

  their_practice = if @saved_practice.has_failed { newer_practice() } else { none }
  if @saved_practice.has_failed {
    @saved_practice.set(their_practice else @saved_practice.value)
  }

  @practice_text = Storage.get(:local, practice_key)

  stage.save_if_unsaved()
  has_given_way = their_season is not none or their_practice is not none
  @unsaved_losses = if has_given_way { [:unsaved_moves] } else { [] }
  if has_given_way { fall_quiet() }
}

// Returns the stored season, if it has something that this tab's lacks.
fn newer_season() -> Season? {
  text = try Storage.get(:local, save_key)
  stored = salvage.whole(text) else try salvage.from(text)?.season
  if @saved.value.can_replace(stored) { none } else { stored }
}

// Returns the stored practice, if another tab has started or changed it since this one's last move.
fn newer_practice() -> Practicing? {
  text = try Storage.get(:local, practice_key)
  if text == @practice_text { return none }
  :under_way(try practice.read(text)?.practice())
}

// Reads what other tabs have saved, and saves what this one couldn't. Returns false if this tab was
// showing some other night, or has yet to show that something was lost. Otherwise that's been seen,
// and the damaged text is replaced.
fn catch_up() -> Bool {
  (shown, told) = (@night_id, @all_losses)
  save_the_unsaved()
  @saved.read_again()
  @saved_book.read_again()
  @saved_practice.read_again()
  salvage_again()
  is_news = @all_losses.any(loss => loss.is_cleared_by_catching_up() and not told.has(loss))
  if @night_id != shown or is_news { return false }
  if @practice_losses.has(:practice) { @saved_practice.set(:idle) }

  // The press may be about to drop a night whose song isn't in the saved book.
  save_the_songs()
  true
}

// Changes the newest save of the night that's showing, which this tab may not have heard of yet.
// Even a refusal catches the tab up, so one press has to be one call of this.
fn change_the_night(change: Change) -> Outcome {
  if not catch_up() { return hold_back(change) }
  match @night_id {
    :morning(number) => change_the_season(number, it => change.make(edit it))
    :practice(id) => change_the_practice(id, it => change.make(edit it))
  }
}

// A practice's rules still have their say, so a full song is called full whatever else is news.
fn hold_back(change: Change) -> Outcome {
  var unsaved = copy @practicing else return :overtaken
  if change.make(edit unsaved) is :refused(why) { :refused(why) } else { :overtaken }
}

// Even if the attempt is refused, what was rescued from a damaged text takes that text's place.
fn change_the_season(morning: Int, attempt: pure fn(edit Season) -> Outcome) -> Outcome {
  rescued = @salvaged?.season
  @saved.change(it => {
    if rescued is some(kept) and not it.has_the_results_of(kept) { it = copy kept }
    if it.morning() == morning { attempt(edit it) } else { :overtaken }
  })
}

fn change_the_practice(id: Str, attempt: pure fn(edit Practice) -> Outcome) -> Outcome {
  @saved_practice.change(it => {
    if edit it is :under_way(newest) and newest.id == id {
      attempt(edit newest)
    } else {
      :overtaken
    }
  })
}
