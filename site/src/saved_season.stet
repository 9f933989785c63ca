// The season's save, and what's rescued from it if it's damaged. saves.stet says when it's used.
import storage
import ./changes { Outcome }
import ./commentary { fall_quiet }
import ./losses { Loss }
import ./salvage { Salvage }
import ./season { Season }

const save_key = "season"

live slot =
  storage.slot(save_key, Season(), from_text: salvage.whole, on.outside_change: fall_quiet())

// The slot can't read a text whose night is damaged, so that's read here, whenever it may be new.
var salvaged = read_salvage()
live other_tabs = storage.watch(save_key, on.outside_change: salvage_again())

// A tab that had read the game before its text was damaged still has it, and so needs no rescue,
// unless the text has a result that's news to it.
live rescue = if @salvaged is some(kept) and not had_read(kept.season) { kept } else { none }

fn had_read(kept: Season) -> Bool { @slot.found?.has_the_results_of(kept) else false }

pub live current = @rescue?.season else @slot.value
pub live duels = @current.duels()

pub live lost: List<Loss> = if @rescue is some(kept) {
  if kept.may_lack_a_result { [:night_and_any_result] } else { [:night] }
} else if @slot.is_unreadable and @slot.value == Season() {
  [:season]
} else {
  []
}

pub fn read_again() {
  @slot.read_again()
  salvage_again()
}

fn read_salvage() -> Salvage? { salvage.from(try Storage.get(:local, save_key)) }

fn salvage_again() {
  @salvaged = read_salvage()
  if @rescue is not none { fall_quiet() }
}

// Changes the newest season, if it's still at this morning. Even if the attempt is refused, what
// was rescued from a damaged text takes that text's place.
pub fn change(morning: Int, attempt: pure fn(edit Season) -> Outcome) -> Outcome {
  rescued = @salvaged?.season
  @slot.change(it => {
    if rescued is some(kept) and not it.has_the_results_of(kept) { it = copy kept }
    if it.morning() == morning { attempt(edit it) } else { :overtaken }
  })
}

// Returns another tab's season, if this one's unsaved moves had to give way to it.
pub fn save_if_unsaved() -> Season? {
  if not @slot.has_failed { return none }
  theirs = newer_season()
  @slot.set(theirs else @slot.value)
  theirs
}

// Returns the stored season, if it has something that this tab's lacks.
fn newer_season() -> Season? {
  text = try Storage.get(:local, save_key)
  stored = salvage.whole(text) else try salvage.from(text)?.season
  if @slot.value.can_replace(stored) { none } else { stored }
}
