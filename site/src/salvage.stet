// What can be kept of a saved season that can't be read as a whole. A save is written like this,
// with no spaces, and has "today" only once the morning has been sung.
//
//   {"earlier":[RESULT,RESULT],"night":{"opening":{…},…,"minutes_left":57},"today":RESULT}
//
// Each RESULT is like {"opening":"STAND","rivals":"lar","ours":36,"theirs":6}.
import json { Json }
import ./openings
import ./season { Duel, Season }

// A damaged text may not be JSON, so it's searched for these scraps. They depend on the names and
// the order of the fields of Season, Duel and Rehearsal, and the compiler can't see that. So a test
// compares them with a real save, and whoever changes those fields has to read old saves too.
const night_name = `"night"`
const today_name = `"today"`

// Every result has this once, and nothing else has it, which isn't true of "opening".
const result_mark = `"rivals"`

const start_of_a_later_result = `,{`

// A whole save ends with two braces, which come after a number.
const end_of_a_save = `}}`

// A text that's cut after one of the night's calls or its opening, and given a brace, ends so.
const false_end = `"}}`

// A saved Season, apart from its night.
data Results { earlier: List<Duel>, today: Duel? }
Results is Json

// Reads a saved game, unless that would pass over a result, as it would if "today" were misspelled.
pub fn whole(text: Str) -> Season? {
  spec read = json.try_decode<Season>(text)
  claim result == read
    or (result is none and read is some(it) and count_results(text) > it.duels().size)

  season = try json.try_decode<Season>(text)
  if count_results(text) > season.duels().size { none } else { season }
}

// JSON skips a field whose name is damaged, and takes a missing "today" for an unsung morning. This
// still counts such a result.
fn count_results(text: Str) -> Int { text.split_text(result_mark).list().size - 1 }

// The season to go on with, and whether the morning that it starts again may have had a result.
pub data Salvage { season: Season, may_lack_a_result: Bool }

// Returns none unless the text's earlier results can be read and the rest of it can't.
pub fn from(text: Str) -> Salvage? {
  // A game that can be read is left alone.
  claim if whole(text) is not none { result is none }

  // Otherwise no result that can be read is lost or changed, and no morning is sung twice.
  claim if whole(text) is none and json.try_decode<Results>(text) is some(read) {
    result is some(kept)
      and kept.season.today is none
      and kept.season.earlier
        == if read.today is some(sung) { read.earlier + [sung] } else { read.earlier }
  }

  if whole(text) is not none { return none }
  results = json.try_decode<Results>(text) else return read_in_pieces(text)
  duels = if results.today is some(sung) { results.earlier + [sung] } else { results.earlier }
  Salvage { season: Season.after(duels), may_lack_a_result: count_results(text) > duels.size }
}

// This is for damage that breaks the JSON or a result, as when the text is cut short. The earlier
// results come first in a save, so they can be whole whatever has happened after them.
fn read_in_pieces(text: Str) -> Salvage? {
  (earlier, rest) = try cut_after_the_earlier_results(text)
  if read_today(rest, earlier.size) is some(sung) {
    return Salvage { season: Season.after(earlier + [sung]), may_lack_a_result: false }
  }

  Salvage { season: Season.after(earlier), may_lack_a_result: not is_surely_unsung(rest) }
}

// Whether the damage is all inside the night of a morning that had no result. `rest` is all that
// follows the earlier results.
fn is_surely_unsung(rest: Str) -> Bool {
  // Without its bracket, the list of results may have been longer.
  is_list_closed = rest.starts_with("]")

  // A text that was cut short may have gone on to today's result.
  reaches_the_end = rest.ends_with(end_of_a_save) and not rest.ends_with(false_end)

  // Damage to today's result may spoil one of these names, and leave the other.
  has_part_of_a_result = rest.contains(today_name) or rest.contains(result_mark)

  is_list_closed and reaches_the_end and not has_part_of_a_result
}

// Returns the earlier results and the text after them, or none if any of them is damaged. Skipping
// one would give each later morning the wrong number and opening.
fn cut_after_the_earlier_results(text: Str) -> (List<Duel>, Str)? {
  (start, some(list)) = text.cut('[') else return none

  // Unless the text starts as a save does, that bracket may open some other list.
  if json.try_decode<Results>(start + `[]}`) is none { return none }

  var earlier = List<Duel>(), rest = list
  while cut_after_a_result(rest.strip_prefix(",") else rest) is some((duel, after)) {
    earlier.push(duel)
    rest = after
  }

  is_first_damaged = earlier.is_empty() and not rest.starts_with("]")
  if is_first_damaged or has_an_unread_result(rest) { none } else { (earlier, rest) }
}

// Whether the reading stopped at a damaged result, and not at the end of the list.
fn has_an_unread_result(rest: Str) -> Bool {
  if rest.starts_with(start_of_a_later_result) { return true }

  // The damage may be to that comma or brace. Only a result before the night is an earlier one.
  (gap, night) = rest.cut_text(night_name)
  night is not none and gap.contains(result_mark)
}

// A result has no braces inside it, so it ends at the first.
fn cut_after_a_result(text: Str) -> (Duel, Str)? {
  (written, some(rest)) = text.cut('}') else return none
  (try json.try_decode<Duel>(written + "}"), rest)
}

// `rest` is all that follows the results of this many mornings.
fn read_today(rest: Str, mornings: Size) -> Duel? {
  (duel, end) = try cut_after_a_result(try rest.cut_text(today_name + ":").1)

  // If the text is sound on both sides of the night, the damage is all in the night.
  if rest.starts_with("]") and end.trim() == "}" { return duel }

  // Otherwise it could be a later morning's, or its last number could have lost or gained a digit.
  opening = openings.after(mornings)
  is_sure = duel.opening == opening.spelling() and duel.theirs == duel.rivals.song(opening).score()
  if is_sure { duel } else { none }
}
