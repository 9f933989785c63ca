// How a call's letters become a whoop. Each letter is one gliding note, so calls that are spelled
// alike sound related, and no two sound the same.
import math { pi, tau }
import ./calls { Call, Part }
import ./duet { Side }

pub type Glide = rise | arch | swoop | warble

// The scale is pentatonic, in semitones, so that any call is in tune with any answer.
const scale = [0.0, 2.0, 4.0, 7.0, 9.0, 12.0, 14.0]

pub const samples_per_note = 24

// A keynote is in hertz, and the overtones are strengths at two to five times the pitch.
pub table Voice | keynote: F64 | overtones: [F64; 4] {
  reedy         | 392.0        | [0.5, 0.22, 0.08, 0.0]
  fluty         | 587.3        | [0.2, 0.07, 0.02, 0.0]
  brassy        | 293.7        | [1.15, 0.95, 0.5, 0.15]
  hollow        | 440.0        | [0.06, 0.2, 0.0, 0.04]
}

// All six neighboring pairs share two voices, a fourth below Kiri's and Mali's.
table voice_of(side: Side, part: Part) -> Voice {
  :ours   | :beginning => :reedy
  :ours   | :ending    => :fluty
  :theirs | :beginning => :brassy
  :theirs | :ending    => :hollow
}

pub data Note { step: Int, glide: Glide }
pub data Whoop { voice: Voice, notes: List<Note> }

pub fn of(call: Call, side: Side) -> Whoop {
  Whoop { voice: voice_of(side, call.part), notes: call.letters.bytes.map(note_for) }
}

// Seven steps and four glides share no factor, so their pairs repeat only after 28 letters.
fn note_for(letter: u8) -> Note {
  Note { step: Int(letter) % scale.size, glide: Glide.all[Int(letter) % Glide.all.size] }
}

pub proof fn each_call_has_its_own_whoop(a: Call, a_side: Side, b: Call, b_side: Side) {
  claim if of(a, a_side) == of(b, b_side) { a == b and a_side == b_side }

  // Two singers can have the same tune, as with B- and -F, so their first overtones differ by 6 dB.
  spec (a_overtone, b_overtone) = (of(a, a_side).harmonics()[2], of(b, b_side).harmonics()[2])
  claim (a.part == b.part and a_side == b_side)
    or a_overtone > 2.0 * b_overtone
    or b_overtone > 2.0 * a_overtone
}

pub fn Whoop.length(self) -> Duration { 200ms + 110ms * @notes.size }

// The pitch at even steps through the whoop, in semitones above the singer's keynote.
pub fn Whoop.contour(self) -> List<F64> {
  @notes.flat_map(note => through_a_note().map(at => scale[note.step] + bend(note.glide, at)))
}

pub fn Whoop.hertz(self) -> List<F64> {
  @contour().map(semitones => @voice.keynote * 2.0.pow(semitones / 12.0))
}

// The strength of each multiple of the pitch, from 0.
pub fn Whoop.harmonics(self) -> List<F64> { [0.0, 1.0] + @voice.overtones }

// Each note swells from nothing and dies away, which hides the jump in pitch to the next.
pub fn Whoop.loudness(self) -> List<F64> {
  @notes.flat_map(_ => through_a_note().map(at => (4.0 * at * (1.0 - at)).pow(0.8)))
}

fn through_a_note() -> List<F64> {
  List.filled_by(samples_per_note, i => F64(i) / F64(samples_per_note - 1))
}

// Returns how many semitones a note is off its step, as `at` goes from 0 to 1.
fn bend(glide: Glide, at: F64) -> F64 {
  match glide {
    :rise => -9.0 * (1.0 - at) * (1.0 - at)
    :arch => 6.0 * ((at * pi).sin() - 1.0)
    :swoop => 8.0 * at * at * at - 1.0
    :warble => 1.5 * (at * 2.0 * tau).sin() - 3.0 * (1.0 - at)
  }
}
