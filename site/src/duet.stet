// What's sung, in what order and for how long.
import ./calls { Call, Letters, Pairing }
import ./repertoire { Repertoire, is_word }
import ./whoop
import ./word_list

pub type Side = ours | theirs

// One pair's attempt at one word.
pub data Turn { side: Side, pairing: Pairing }

// In a solo, the turn's ending is sung without waiting for its beginning.
pub type Step = call | answer | silence | solo

pub data Beat { turn: Turn, step: Step }

// What's sung between two breaths.
pub type Phrase = List<Beat>

// The answer to a call never comes if the two don't make a word.
pub fn Turn.beats(self) -> Phrase {
  claim result.size == 2 and result[0].sound() == @pairing.call(:beginning)
  claim if word_list.has(@pairing.beginning + @pairing.ending) {
    result[1].sound() == @pairing.call(:ending)
  } else {
    result[1].sound() is none
  }

  reply: Step = if is_word(@pairing) { :answer } else { :silence }
  [Beat { turn: self, step: :call }, Beat { turn: self, step: reply }]
}

pub fn Beat.sound(self) -> Call? {
  match @step {
    :call => @turn.pairing.call(:beginning)
    :answer | :solo => @turn.pairing.call(:ending)
    :silence => none
  }
}

const awkward_silence = 1100ms

// Real gibbons speed up as their song goes on. A silence is never hurried.
pub fn Beat.length(self, turns_so_far: Size) -> Duration {
  call = @sound() else return awkward_silence
  percent = max(45, 100 - 2 * turns_so_far)
  whoop.of(call, @turn.side).length() * percent / 100
}

// A call is tried against each of its partner's. An ending that fits none would never be heard, so
// it's first sung alone.
pub fn tryout(side: Side, song: Repertoire, call: Call) -> List<Phrase> {
  spec pairings = turns_with(side, song, call).map(turn => turn.beats())
  claim result.ends_with(pairings) and result.size <= pairings.size + 1

  // Whoever presses a call gets to hear it.
  claim song.calls(call.part.other()).is_empty() or any phrase in result {
    any beat in phrase { beat.sound() == call }
  }

  turns = turns_with(side, song, call)
  turn = turns.first() else return []
  phrases = turns.map(other => other.beats())
  if phrases.any(phrase => phrase.any(beat => beat.sound() == call)) { return phrases }
  solo: List<Phrase> = [[Beat { turn, step: :solo }]]
  solo + phrases
}

fn turns_with(side: Side, song: Repertoire, call: Call) -> List<Turn> {
  spec partners = song.calls(call.part.other())
  claim result.size == partners.size
  claim every i, turn in result {
    turn.side == side
      and turn.pairing.call(call.part) == call
      and turn.pairing.call(call.part.other()).letters == partners[i]
  }

  song.calls(call.part.other()).map(partner => Turn { side, pairing: call.paired_with(partner) })
}

// At sunrise the pairs trade verses, each of which is one beginning with all of its answers.
pub fn concert(ours: Repertoire, theirs: Repertoire) -> List<Turn> {
  claim every turn: Turn {
    song = if turn.side == :ours { ours } else { theirs }
    result.has(turn)
      == (song.beginnings.has(turn.pairing.beginning) and song.endings.has(turn.pairing.ending))
  }

  spec has_no_repeats = ours.has_no_call_twice() and theirs.has_no_call_twice()
  claim if has_no_repeats { result.all_distinct(turn => turn) }

  var turns = List<Turn>()
  for row in 0..max(ours.beginnings.size, theirs.beginnings.size) {
    invariant every turn: Turn {
      song = if turn.side == :ours { ours } else { theirs }
      done = song.beginnings[..min(row, song.beginnings.size)]
      turns.has(turn)
        == (done.has(turn.pairing.beginning) and song.endings.has(turn.pairing.ending))
    }

    turns += verse(:ours, ours, row)
    turns += verse(:theirs, theirs, row)
  }

  turns
}

fn verse(side: Side, song: Repertoire, row: Size) -> List<Turn> {
  claim every turn: Turn {
    result.has(turn)
      == (turn.side == side
        and song.beginnings.get(row) == turn.pairing.beginning
        and song.endings.has(turn.pairing.ending))
  }

  claim if song.has_no_call_twice() { result.all_distinct(turn => turn) }

  beginning = song.beginnings.get(row) else return []
  song.endings.map(ending => Turn { side, pairing: Pairing { beginning, ending } })
}

// A pair's score partway through the concert, which its first silence wipes out.
pub fn tally(sung: [Turn], side: Side) -> Size {
  spec has_silence = any turn in sung {
    turn.side == side and not word_list.has(turn.pairing.beginning + turn.pairing.ending)
  }

  claim result == if has_silence { 0 } else { spellings_sung(sung, side).size }

  if sung.any(turn => turn.side == side and not is_word(turn.pairing)) { return 0 }
  spellings_sung(sung, side).size
}

fn spellings_sung(sung: [Turn], side: Side) -> Set<Text> {
  claim every turn in sung {
    if turn.side == side { result.has(turn.pairing.beginning + turn.pairing.ending) }
  }

  claim every spelling in result {
    any turn in sung {
      turn.side == side and spelling == turn.pairing.beginning + turn.pairing.ending
    }
  }

  Set.of(sung.filter(turn => turn.side == side).map(turn => turn.pairing.spelling()))
}

pub proof fn the_tally_ends_at_the_score(ours: Repertoire, theirs: Repertoire, side: Side) {
  spec song = if side == :ours { ours } else { theirs }
  claim tally(concert(ours, theirs), side) == song.score()

  if concert(ours, theirs) returns turns {
    prove every beginning in song.beginnings {
      every ending in song.endings {
        turns.has(Turn { side, pairing: Pairing { beginning, ending } })
      }
    }

    // Each of the two sets is within the other, so they're the same size.
    if spellings_sung(turns, side) returns sung and song.spellings() returns known {
      prove every spelling in sung { known.has(spelling) }
      prove every spelling in known { sung.has(spelling) }
      pigeonhole(sung.keys(), spelling => spelling, known.keys())
      pigeonhole(known.keys(), spelling => spelling, sung.keys())
    }
  }
}
