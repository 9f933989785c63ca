// The practice's save. saves.stet says when it's used.
import storage
import ./changes { Outcome }
import ./commentary { fall_quiet }
import ./losses { Loss }
import ./practice { Practice, Practicing }
import ./saved_season

const save_key = "practice"

live slot =
  storage.slot(save_key, Practicing.idle, from_text: practice.read, on.outside_change: fall_quiet())

// What was stored as the last move began, which tells whether another tab has saved since.
var last_text: Text? = none

pub live current = if @slot.value is :under_way(it) and is_allowed(it) { it } else { none }

// Damage to the season can bring on the morning that has a practice's opening, or lose its result.
fn is_allowed(started: Practice) -> Bool {
  unsung = saved_season.current.unsung_opening()
  practice.obstacle(started.night.opening.spelling(), saved_season.duels, unsung) is none
}

pub live lost: List<Loss> = if @slot.value != :idle and @current is none { [:practice] } else { [] }

pub fn read_again() { @slot.read_again() }

pub fn drop_if_lost() {
  if not @lost.is_empty() { @slot.set(:idle) }
}

// Changes the newest practice, if it's still the one with this id.
pub fn change(id: Str, attempt: pure fn(edit Practice) -> Outcome) -> Outcome {
  @slot.change(it => {
    if edit it is :under_way(newest) and newest.id == id {
      attempt(edit newest)
    } else {
      :overtaken
    }
  })
}

// Puts `next` in the place of the newest practice, if that's still exactly `seen`.
pub fn replace(seen: Practice?, next: Practice?) -> Outcome {
  if next is some(started) and not is_allowed(started) { return :overtaken }
  @slot.change(it => {
    if it.practice() != seen { return :overtaken }
    it = if next is some(started) { :under_way(started) } else { :idle }
    :made
  })
}

// Returns another tab's practice, if this one's unsaved moves had to give way to it.
pub fn save_if_unsaved() -> Practicing? {
  theirs = if @slot.has_failed { newer_practice() } else { none }
  if @slot.has_failed { @slot.set(theirs else @slot.value) }

  // This is noted at every move, since any move's save may be the first to fail.
  @last_text = Storage.get(:local, save_key)
  theirs
}

// Returns the stored practice, if another tab has started or changed it since this one's last move.
fn newer_practice() -> Practicing? {
  text = try Storage.get(:local, save_key)
  if text == @last_text { return none }
  :under_way(try practice.read(text)?.practice())
}
