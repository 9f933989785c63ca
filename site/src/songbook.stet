// The best song from each opening.
import json { Json }
import ./practice { Practice }
import ./repertoire { Repertoire }
import ./season { Duel, Season }

// Tells one night from every other.
pub type NightId = morning(Int) | practice(Text)
pub NightId is Json

// This isn't an optional, so that a save which has lost the field is seen to be damaged.
pub type Song = kept(Repertoire) | missing
pub Song is Json

// `night` lets a verdict find its own song.
pub data Entry { opening: Text, score: Size, night: NightId?, song: Song }
pub Entry is Json

// What a damaged save has cost: an opening's song, the score with it, or who knows what.
pub type Loss = song(Text) | best(Text) | something
pub Loss is Json

// An entry stays after it's been beaten, because an encore shows the book without its own song.
pub type Songbook { pub readonly entries: List<Entry>, pub readonly losses: List<Loss> }
  claim every entry in @entries { entry.score > 0 and entry.has_its_own_song() }
  // No best is ever lowered, whatever methods are added.
  claim every method {
    every opening: Text { @best_score(opening) >= (old self).best_score(opening) }
  }

pub Songbook is Json

pub fn Songbook.new() -> Songbook { Songbook { entries: [], losses: [] } }

pub fn Songbook.note(edit self, take loss: Loss) {
  if not @losses.has(loss) { @losses.push(loss) }
}

pub fn Songbook.forget_the_losses(edit self) { @losses = [] }

// Whether the song, if there is one, starts with the opening and has the score.
pub fn Entry.has_its_own_song(self) -> Bool {
  :kept(song) = @song else return true
  song.score() == @score and song.first_word() == @opening and song.is_well_formed()
}

// A higher score is better, and so is the same score with a song.
fn Entry.beats(self, other: Entry) -> Bool {
  @score > other.score or (@score == other.score and @song is :kept(_) and other.song is :missing)
}

pub fn Songbook.best(self, opening: Str) -> Entry? {
  claim (result is none) == every entry in @entries { entry.opening != opening }
  claim if result is some(best) {
    @entries.has(best)
      and best.opening == opening
      and every entry in @entries { entry.opening != opening or not entry.beats(best) }
  }

  var best: Entry? = none
  for entry in @entries {
    if entry.opening != opening { continue }
    if best is some(so_far) and not entry.beats(so_far) { continue }
    best = entry
  }

  best
}

// This is 0 if the opening has no best.
pub fn Songbook.best_score(self, opening: Str) -> Size {
  claim every entry in @entries { entry.opening != opening or entry.score <= result }
  claim result == 0 or any entry in @entries { entry.opening == opening and entry.score == result }

  @best(opening)?.score else 0
}

pub fn Songbook.add(edit self, take entry: Entry) {
  spec sung = old entry
  spec before = old self
  claim @losses == before.losses
  claim every opening: Text {
    was = before.best_score(opening)
    @best_score(opening) == if opening == sung.opening { max(was, sung.score) } else { was }
  }

  // A better song is kept, and a tie keeps the earlier song if there is one.
  claim if sung.score > before.best_score(sung.opening) and sung.has_its_own_song() {
    @best(sung.opening) == sung
  }

  claim if before.best(sung.opening) is some(best) and best.song is :kept(_) {
    sung.score > best.score or @entries == before.entries
  }

  if not entry.has_its_own_song() { entry.song = :missing }
  is_outdone = @entries.any(other => other.opening == entry.opening and not entry.beats(other))
  if entry.score > 0 and not is_outdone { @entries.push(entry) }
}

// Adds the songs of another tab's book.
pub fn Songbook.merge(edit self, other: Songbook) {
  spec before = old self
  claim every opening: Text {
    @best_score(opening) == max(before.best_score(opening), other.best_score(opening))
  }

  for entry in other.entries { @add(copy entry) }
}

// Adds all that's been sung and isn't in the book yet.
pub fn Songbook.file(edit self, season: Season, practice: Practice? = none) {
  spec before = old self

  // Every song counts, and a best rises only to a score that was sung from its opening.
  claim every duel in season.duels() { @best_score(duel.opening) >= duel.ours }
  claim if practice is some(sung) and sung.score is some(score) {
    @best_score(sung.night.opening.spelling()) >= score
  }

  claim every opening: Text {
    now = @best_score(opening)
    now == before.best_score(opening)
      or was_sung(season.duels(), opening, now)
      or (practice is some(sung) and sung.night.opening.spelling() == opening and sung.score == now)
  }

  for done, duel in season.earlier {
    invariant every other in season.earlier[..done] { @best_score(other.opening) >= other.ours }

    @add(Entry { opening: duel.opening, score: duel.ours, night: none, song: :missing })
  }

  night = NightId.morning(season.morning())
  if season.today is some(duel) {
    song = Song.kept(season.night.repertoire())
    @add(Entry { opening: duel.opening, score: duel.ours, night, song })
  } else {
    // A season that was lost may have had a morning with the same number.
    @forget(night)
  }

  if practice is some(sung) and sung.score is some(score) {
    (opening, song) = (sung.night.opening.spelling(), Song.kept(sung.night.repertoire()))
    @add(Entry { opening, score, night: NightId.practice(sung.id), song })
  }
}

spec fn was_sung(duels: [Duel], opening: Str, score: Int) -> Bool {
  any duel in duels { duel.opening == opening and duel.ours == score }
}

// Keeps the night's song, but no longer as that night's.
pub fn Songbook.forget(edit self, night: NightId) {
  claim every opening: Text { @best_score(opening) == (old self).best_score(opening) }

  for edit entry in @entries {
    if entry.night == night { entry.night = none }
  }
}

// Whether this night's song scored more than any before it from the same opening.
pub fn Songbook.is_new_best(self, night: NightId) -> Bool {
  at = @entries.find_where(entry => entry.night == night) else return false
  sung = @entries[at]
  @entries[..at].all(earlier => earlier.opening != sung.opening or earlier.score < sung.score)
}

pub fn Songbook.without(self, night: NightId) -> Songbook {
  Songbook { ..self, entries: @entries.filter(entry => entry.night != night) }
}
