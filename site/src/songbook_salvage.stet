// What can be kept of a saved songbook that can't be read as a whole.
import json { Json }
import ./openings
import ./songbook { Entry, Songbook }

// The result is never none, and its `losses` say what couldn't be read.
pub fn read(text: Str) -> Songbook? {
  // A book that can be read is left alone, and any other is known to be damaged.
  claim result is some(book)
    and if json.try_decode<Songbook>(text) is some(whole) {
      book == whole
    } else {
      not book.losses.is_empty()
    }

  if json.try_decode<Songbook>(text) is some(whole) { return whole }

  // It's written as {"entries":[{"opening":…,"score":…,"song":…},…],"losses":[]}, so each entry
  // can be found even if another isn't JSON any more.
  (entries, end) = text.cut_text(`"losses"`)
  var book = Songbook()
  for piece in entries.split_text(`"opening"`).list()[1..] {
    rescue(edit book, `{"opening"` + piece)
  }

  has_run_together =
    entries.split_text(`"opening"`).list().size != entries.split_text(`"score"`).list().size
  if end is none or has_run_together or book.losses.is_empty() { book.note(:something) }
  book
}

// `written` starts with an entry, and runs up to the next.
fn rescue(edit book: Songbook, written: Str) {
  whole = json.try_decode<Entry>(written.cut_last('}').0 + "}")
  if whole is some(entry) and entry.score > 0 and entry.has_its_own_song() {
    return book.add(entry)
  }

  bare = json.try_decode<Entry>(written.cut_text(`"song"`).0 + `"song":"missing"}`)
    else return book.note(:something)

  if not openings.all.any(opening => opening.spelling() == bare.opening) {
    book.note(:something)
  } else if whole?.song is some(:kept(song)) and song.is_well_formed() and song.score() > 0 {
    // The song could have been sung, so it may be the score or the opening that's wrong.
    book.note(if song.first_word() == bare.opening { :best(bare.opening) } else { :something })
  } else {
    book.note(:song(bare.opening))
    book.add(bare)
  }
}
