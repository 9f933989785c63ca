// What damage or another tab has cost the player, and how the page tells them.
import ./songbook

pub type Loss =
  | season
  | night_and_any_result
  | night
  | practice
  | unsaved_moves
  | in_songbook(songbook.Loss)

pub fn Loss.news(self) -> Text {
  match self {
    :season =>
      "Your saved game couldn’t be read, so this is a new one. Your first move will replace it."
    :night_and_any_result =>
      "The end of your saved game couldn’t be read, so this morning starts again. "
        + "Its night and any result were lost, and the results before it are kept."
    :night =>
      "Your saved night couldn’t be read. Only the night was lost, and your results are kept."
    :practice => "Your saved practice was lost, so you’re back at the morning."
    :unsaved_moves =>
      "Another tab’s game has replaced moves that this one couldn’t save. Your best songs are kept."
    :in_songbook(:song(opening)) =>
      "Your kept song from {opening} couldn’t be read, and was lost. Its score stands."
    :in_songbook(:best(opening)) => "A kept song from {opening} didn’t match its score, "
      + "so it was lost, and your best may be lower."
    :in_songbook(:something) => "Part of your songbook couldn’t be read, "
      + "so a song or a score from practice may have been lost."
  }
}

// Whether catching up with the saves would wipe out the news of this loss. If so, a press that's
// the first to find it has to stop short, so that the player gets to read it.
pub fn Loss.is_cleared_by_catching_up(self) -> Bool { self is :practice | :in_songbook(_) }
