// The game as the page shows it, which all follows from the saves. player.stet has what changes it.
import ./duet { Side }
import ./practice { Obstacle }
import ./repertoire { Repertoire }
import ./saved_practice
import ./saved_season
import ./saved_songbook
import ./saves
import ./stage

live season = saved_season.current

pub live practicing = saved_practice.current
pub live is_practice = @practicing is not none

pub live night_id = saves.night_id
pub live night = @practicing?.night else @season.night
pub live song = @night.repertoire()
pub live rivals = @season.rivals()
pub live duel = if @is_practice { none } else { @season.today }
pub live is_sung = @duel is not none or @practicing?.score is not none
pub live morning = @season.morning()

// Today's result is recorded before the first note, but isn't told until the verdict.
live is_morning_concert = stage.is_concert and not @is_practice
pub live told_duels = if @is_morning_concert { @season.earlier } else { saved_season.duels }

live book = saved_songbook.current
pub live told_book = if stage.is_concert { @book.without(@night_id) } else { @book }

pub live best = @told_book.best_score(@night.opening.spelling())

// The opening has a live value of its own so that the neighbors don't rehearse again at every move.
live opening = @night.opening
pub live their_song = if @is_practice { repertoire.silent } else { @rivals.song(@opening) }

pub fn song_of(side: Side) -> Repertoire {
  if side == :ours { @song } else { @their_song }
}

// Says why this opening can't be practiced.
pub fn obstacle_to(word: Str) -> Obstacle? {
  unsung = if @is_morning_concert {
    @season.night.opening.spelling()
  } else {
    @season.unsung_opening()
  }

  practice.obstacle(word, @told_duels, unsung)
}
