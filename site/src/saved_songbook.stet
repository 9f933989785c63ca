// The songbook's save. saves.stet says when it's used.
import storage
import ./losses { Loss }
import ./practice { Practice }
import ./saved_practice
import ./saved_season
import ./season { Season }
import ./songbook { Songbook }
import ./songbook_salvage

const save_key = "songbook"

live slot = storage.slot(save_key, Songbook(), from_text: songbook_salvage.read)

// A season that was saved before there was a songbook has results that aren't in it yet.
pub live current = filed(@slot.value, saved_season.current, saved_practice.current)

fn filed(take book: Songbook, season: Season, latest: Practice?) -> Songbook {
  book.file(season, practice: latest)
  book
}

// A damaged song is no loss if it's been beaten, or if its night still has it.
pub live lost = @current.losses
  .filter(loss => not (loss is :song(word) and @current.best(word)?.song is some(:kept(_))))
  .map(loss => Loss.in_songbook(loss))

pub fn read_again() { @slot.read_again() }

// Saves all that the season and the practice have sung. That replaces a damaged text too.
pub fn file_the_songs() {
  (season, latest) = (saved_season.current, saved_practice.current)
  @slot.change(it => {
    it.file(season, practice: latest)
    it.forget_the_losses()
  })
}

// Merges an unsaved book with the stored one. If another tab's season has just replaced this one's,
// the song that this tab sang on that morning is kept, but is no longer that morning's.
pub fn save_if_unsaved(their_season: Season?) {
  if not @slot.has_failed { return }
  var ours = copy @slot.value
  if their_season is some(theirs) { ours.forget(:morning(theirs.morning())) }
  if Storage.get(:local, save_key) is some(text) and songbook_salvage.read(text) is some(theirs) {
    ours.merge(theirs)
  }

  @slot.set(ours)
}
