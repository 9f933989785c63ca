// What can be kept of a saved songbook that can't be read as a whole. A book is written like this,
// with no spaces, so each entry can be found even if another isn't JSON any more.
//
//   {"entries":[{"opening":"STAND","score":36,"night":…,"song":…},…],"losses":[]}
import json { Json }
import ./openings
import ./songbook { Entry, Songbook }

// A damaged text is searched for these names, of which each entry has the first three once, in this
// order. The compiler can't see that they're the fields of Entry and Songbook. So a test compares
// them with a real save, and whoever changes those fields has to read old saves too.
const opening_name = `"opening"`
const score_name = `"score"`
const song_name = `"song"`
const losses_name = `"losses"`

// The result is never none, and its `losses` say what couldn't be read.
pub fn read(text: Str) -> Songbook? {
  // A book that can be read is left alone, and any other is known to be damaged.
  claim result is some(book)
    and if json.try_decode<Songbook>(text) is some(whole) {
      book == whole
    } else {
      not book.losses.is_empty()
    }

  if json.try_decode<Songbook>(text) is some(whole) { return whole }

  (entries, end) = text.cut_text(losses_name)
  var book = Songbook()
  for piece in entries.split_text(opening_name).list()[1..] {
    rescue(edit book, "\{" + opening_name + piece)
  }

  // Whole entries may have gone without a trace, and damage that wasn't found may have cost
  // anything.
  is_cut_short = end is none
  if is_cut_short or has_run_together(entries) or book.losses.is_empty() { book.note(:something) }
  book
}

// If the name "opening" is damaged, its entry runs into the one before, and only that one is seen
// to be spoiled. The hidden entry still has its "score", so the two names' counts differ.
fn has_run_together(entries: Str) -> Bool {
  entries.split_text(opening_name).list().size != entries.split_text(score_name).list().size
}

// `written` starts with an entry, and runs up to the next.
fn rescue(edit book: Songbook, written: Str) {
  whole = json.try_decode<Entry>(written.cut_last('}').0 + "}")
  if whole is some(entry) and entry.score > 0 and entry.has_its_own_song() {
    return book.add(entry)
  }

  // The song comes last, so the rest of the entry can be read without it.
  bare = json.try_decode<Entry>(written.cut_text(song_name).0 + song_name + `:"missing"}`)
    else return book.note(:something)

  if not openings.all.any(opening => opening.spelling() == bare.opening) {
    book.note(:something)
  } else if whole?.song is some(:kept(song)) and song.is_well_formed() and song.score() > 0 {
    // The song could have been sung, so it may be the score or the opening that's wrong.
    book.note(if song.first_word() == bare.opening { :best(bare.opening) } else { :something })
  } else {
    book.note(:song(bare.opening))
    book.add(bare)
  }
}
