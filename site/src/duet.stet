// What's sung, in what order and for how long.
import ./calls { Call, Letters, Pairing }
import ./repertoire { Repertoire, is_word }
import ./whoop
import ./word_list

pub type Side = ours | theirs

// One pair's attempt at one word.
pub data Turn { side: Side, pairing: Pairing }

pub type Step = call | answer | silence

pub data Beat { turn: Turn, step: Step }

// The answer to a call never comes if the two don't make a word.
pub fn Turn.beats(self) -> List<Beat> {
  claim result.size == 2 and result[0].sound() == @pairing.call(:beginning)
  claim if word_list.has(@pairing.beginning + @pairing.ending) {
    result[1].sound() == @pairing.call(:ending)
  } else {
    result[1].sound() is none
  }

  reply: Step = if is_word(@pairing) { :answer } else { :silence }
  [Beat { turn: self, step: :call }, Beat { turn: self, step: reply }]
}

pub fn Beat.sound(self) -> Call? {
  match @step {
    :call => @turn.pairing.call(:beginning)
    :answer => @turn.pairing.call(:ending)
    :silence => none
  }
}

const awkward_silence = 1100ms

// Real gibbons speed up as their song goes on. A silence is never hurried.
pub fn Beat.length(self, turns_so_far: Size) -> Duration {
  call = @sound() else return awkward_silence
  percent = max(45, 100 - 2 * turns_so_far)
  whoop.of(call).length() * percent / 100
}

// A call is tried against each of its partner's.
pub fn tryout(song: Repertoire, call: Call) -> List<Turn> {
  song.calls(call.part.other())
    .map(partner => Turn { side: :ours, pairing: call.paired_with(partner) })
}
