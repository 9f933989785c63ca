// What the player should do next in a night.
import ./perfect
import ./rehearsal { Rehearsal }

pub type Advice =
  | mend_the_clashes
  | out_of_time
  | best_is_perfect
  | song_is_perfect
  | ahead
  | behind(words_needed: Int)

// `to_beat` is the neighbors' score, or in a practice the player's best.
pub fn given(night: Rehearsal, to_beat: Size, is_practice: Bool) -> Advice {
  // A song is urged on only if it's short of perfect, and is called perfect only if it is.
  spec is_perfect =
    perfect.score(night.opening) is some(most) and night.repertoire().score() >= most
  claim if result is :ahead | :behind(_) { not is_perfect }
  claim if result == :song_is_perfect { is_perfect }

  song = night.repertoire()
  if not song.is_flawless() { return :mend_the_clashes }
  if not night.has_time_for(:taught) { return :out_of_time }
  if perfect.score(night.opening) is some(most) {
    if is_practice and to_beat >= most { return :best_is_perfect }
    if song.score() >= most { return :song_is_perfect }
  }

  if song.score() > to_beat { :ahead } else { :behind(to_beat + 1 - song.score()) }
}
