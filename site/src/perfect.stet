// The most that any song from an opening can score in one night.
import ./calls { Call, Letters, Pairing, Part }
import ./improvising { fitting_calls }
import ./openings { Opening }
import ./rehearsal { Rehearsal, max_calls }
import ./repertoire { Repertoire, is_word }

// The build runs the search, so the page has the scores and none of the songs.
const scores: List<Size> = openings.all.map(opening => song_from(opening).score())

// Returns none if the opening isn't one of the game's, which takes a save that's been edited.
pub fn score(opening: Pairing) -> Size? { scores[try openings.all.find(opening)] }

// Whether a night from this opening has time to learn this song.
pub spec fn is_within_reach(song: Repertoire, opening: Pairing) -> Bool {
  song.beginnings.has(opening.beginning)
    and song.endings.has(opening.ending)
    and song.has_no_call_twice()
    and song.beginnings.size + song.endings.size <= max_calls
}

pub fn song_from(opening: Opening) -> Repertoire {
  // Some song reaches the perfect score, and none beats it.
  claim is_within_reach(result, opening)
  claim every song: Repertoire {
    if is_within_reach(song, opening) { song.score() <= result.score() }
  }

  bare = Repertoire.of(opening)
  endings = choices(opening, :ending)

  // The search is several times shorter if it first rules out the beginnings that fit least.
  beginnings = choices(opening, :beginning).sorted_by(beginning => {
    endings.count(ending => is_word(Pairing { beginning, ending }))
  })

  most = Repertoire { beginnings, endings }
  prove every song: Repertoire {
    if is_within_reach(song, opening) and song.is_flawless() {
      bare.is_within(song) and song.is_within(most)
    }
  }

  improve(opening, Leader { song: bare, score: bare.score() }, bare, most).song
}

// Returns all that one gibbon could sing in a flawless song from this opening.
fn choices(opening: Opening, part: Part) -> List<Letters> {
  claim every letters: Letters {
    partner = opening.call(part.other())
    if is_word(partner.paired_with(letters)) { result.has(letters) }
  }

  fitting = fitting_calls(Repertoire.of(opening), part)
  prove every letters: Letters {
    if is_word(opening.call(part.other()).paired_with(letters)) {
      letters == opening.call(part).letters or fitting.has(Call { part, letters })
    }
  }

  fitting.map(call => call.letters) + [opening.call(part).letters]
}

type Leader { song: Repertoire, score: Size }
  claim @score == @song.score()

// Looks for a better song among those that have all of `least`'s calls, and none beyond `most`'s.
fn improve(
  opening: Pairing,
  take leader: Leader,
  least: Repertoire,
  take most: Repertoire,
) -> Leader {
  proved require is_within_reach(least, opening) and is_within_reach(leader.song, opening)
  claim is_within_reach(result.song, opening) and result.score >= leader.score
  claim every song: Repertoire {
    if is_between(opening, least, song, most) { song.score() <= result.score }
  }

  if not has_room_to_beat(most, leader.score) {
    prove every song: Repertoire {
      if is_between(opening, least, song, most) { song.score() <= leader.score }
    } by {
      a_song_fits_in_the_room(song, most, leader.score)
    }

    return leader
  }

  call = undecided(least, most) else {
    score = least.score()
    prove every song: Repertoire {
      if is_between(opening, least, song, most) { song.score() <= score }
    } by {
      nothing_is_left_to_add(least, song, most)
    }

    return if score > leader.score { Leader { song: copy least, score } } else { leader }
  }

  // Each song either has that call, and so none that clashes with it, or does without it.
  (more, matching, fewer) = (adding(least, call), fitting(most, call), dropping(most, call))
  improve(opening, improve(opening, leader, more, matching), least, fewer)
}

spec fn is_between(
  opening: Pairing,
  least: Repertoire,
  song: Repertoire,
  most: Repertoire,
) -> Bool {
  is_within_reach(song, opening)
    and song.is_flawless()
    and least.is_within(song)
    and song.is_within(most)
}

fn has_room_to_beat(most: Repertoire, score: Size) -> Bool {
  claim every rows in 0..=min(most.beginnings.size, max_calls) {
    result or room(most, rows) <= score
  }

  for rows in 0..min(most.beginnings.size, max_calls) + 1 {
    if rows * min(most.endings.size, max_calls - rows) > score { return true }
  }

  false
}

// The most pairings that a night has time for, with this many beginnings.
spec fn room(most: Repertoire, rows: Int) -> Int { rows * min(most.endings.size, max_calls - rows) }

// There are far fewer beginnings than endings, so those are decided first.
fn undecided(least: Repertoire, most: Repertoire) -> Call? {
  if least.call_count() == max_calls { return none }
  if most.beginnings.first_where(other => not least.beginnings.has(other)) is some(letters) {
    return Call { part: :beginning, letters }
  }

  letters = try most.endings.first_where(other => not least.endings.has(other))
  Call { part: :ending, letters }
}

fn adding(song: Repertoire, call: Call) -> Repertoire {
  match call.part {
    :beginning => Repertoire { ..song, beginnings: song.beginnings + [call.letters] }
    :ending => Repertoire { ..song, endings: song.endings + [call.letters] }
  }
}

fn dropping(take song: Repertoire, call: Call) -> Repertoire {
  match call.part {
    :beginning => song.beginnings.retain(letters => letters != call.letters)
    :ending => song.endings.retain(letters => letters != call.letters)
  }

  song
}

// Leaves out the calls that clash with this one.
fn fitting(song: Repertoire, call: Call) -> Repertoire {
  fits = song.calls(call.part.other()).filter(partner => is_word(call.paired_with(partner)))
  match call.part {
    :beginning => Repertoire { beginnings: song.beginnings, endings: fits }
    :ending => Repertoire { beginnings: fits, endings: song.endings }
  }
}

proof fn a_song_fits_in_the_room(song: Repertoire, most: Repertoire, score: Size) {
  require song.has_no_call_twice() and song.is_within(most)
  require song.beginnings.size + song.endings.size <= max_calls
  require every rows in 0..=min(most.beginnings.size, max_calls) { room(most, rows) <= score }
  claim song.score() <= score

  pigeonhole(song.beginnings, letters => letters, most.beginnings)
  pigeonhole(song.endings, letters => letters, most.endings)
  prove room(most, song.beginnings.size) <= score
}

proof fn nothing_is_left_to_add(least: Repertoire, song: Repertoire, most: Repertoire) {
  require least.has_no_call_twice() and least.is_within(song) and song.is_within(most)
  require song.beginnings.size + song.endings.size <= max_calls and song.is_flawless()
  require undecided(least, most) is none
  claim song.score() <= least.score()

  pigeonhole(least.beginnings, letters => letters, song.beginnings)
  pigeonhole(least.endings, letters => letters, song.endings)
  prove song.is_within(least)
  prove least.is_flawless()
  if song.spellings() returns sung and least.spellings() returns known {
    prove every spelling in sung { known.has(spelling) }
    pigeonhole(sung.keys(), spelling => spelling, known.keys())
  }
}

// No night that the rules allow, or that a save can hold, beats the perfect song.
pub proof fn no_night_beats_it(night: Rehearsal) {
  claim night.repertoire().score() <= song_from(night.opening).score()

  no_song_is_out_of_reach(night)
}

// However a song was built up, it's one that a single night could have learned.
pub proof fn no_song_is_out_of_reach(night: Rehearsal) {
  claim is_within_reach(night.repertoire(), night.opening)
}
