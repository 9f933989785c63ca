// What can be kept of a saved game that can't be read as a whole.
import json { Json }
import ./openings
import ./season { Duel, Season }

// A saved Season, apart from its night.
data Results { earlier: List<Duel>, today: Duel? }
Results is Json

// Reads a saved game, unless that would pass over a result, as it would if "today" were misspelled.
pub fn whole(text: Str) -> Season? {
  spec read = json.try_decode<Season>(text)
  claim result == read
    or (result is none and read is some(it) and count_results(text) > it.duels().size)

  season = try json.try_decode<Season>(text)
  if count_results(text) > season.duels().size { none } else { season }
}

fn count_results(text: Str) -> Int { text.split_text(`"rivals"`).list().size - 1 }

// The season to go on with, and whether the morning that it starts again may have had a result.
pub data Salvage { season: Season, may_lack_a_result: Bool }

// Returns none unless the text's earlier results can be read and the rest of it can't.
pub fn from(text: Str) -> Salvage? {
  // A game that can be read is left alone.
  claim if whole(text) is not none { result is none }

  // Otherwise no result that can be read is lost or changed, and no morning is sung twice.
  claim if whole(text) is none and json.try_decode<Results>(text) is some(read) {
    result is some(kept)
      and kept.season.today is none
      and kept.season.earlier
        == if read.today is some(sung) { read.earlier + [sung] } else { read.earlier }
  }

  if whole(text) is not none { return none }
  results = json.try_decode<Results>(text) else return read_in_pieces(text)
  duels = if results.today is some(sung) { results.earlier + [sung] } else { results.earlier }
  Salvage { season: Season.after(duels), may_lack_a_result: count_results(text) > duels.size }
}

// A save is written as {"earlier":[…],"night":{…},"today":{…}}, so its results can be whole even
// if the rest isn't JSON any more.
fn read_in_pieces(text: Str) -> Salvage? {
  (earlier, rest) = try cut_after_the_earlier_results(text)
  if read_today(rest, earlier.size) is some(sung) {
    return Salvage { season: Season.after(earlier + [sung]), may_lack_a_result: false }
  }

  // If the text was cut short, or has what's left of a result, then the morning may have been sung.
  ends_with_the_night = rest.ends_with(`}}`) and not rest.ends_with(`"}}`)
  has_a_trace = [`"today"`, `"rivals"`].any(name => rest.contains(name))
  is_unsung = rest.starts_with("]") and ends_with_the_night and not has_a_trace
  Salvage { season: Season.after(earlier), may_lack_a_result: not is_unsung }
}

// Returns the earlier results and the text after them, or none if any of them is damaged.
fn cut_after_the_earlier_results(text: Str) -> (List<Duel>, Str)? {
  (start, some(list)) = text.cut('[') else return none
  if json.try_decode<Results>(start + `[]}`) is none { return none }
  var earlier = List<Duel>(), rest = list
  while cut_after_a_result(rest.strip_prefix(",") else rest) is some((duel, after)) {
    earlier.push(duel)
    rest = after
  }

  if earlier.is_empty() and not rest.starts_with("]") { return none }
  (gap, night) = rest.cut_text(`"night"`)
  has_another = rest.starts_with(`,{`) or (night is not none and gap.contains(`"rivals"`))
  if has_another { none } else { (earlier, rest) }
}

fn cut_after_a_result(text: Str) -> (Duel, Str)? {
  (written, some(rest)) = text.cut('}') else return none
  (try json.try_decode<Duel>(written + "}"), rest)
}

// `rest` is all that follows the results of this many mornings.
fn read_today(rest: Str, mornings: Size) -> Duel? {
  (duel, end) = try cut_after_a_result(try rest.cut_text(`"today":`).1)
  if rest.starts_with("]") and end.trim() == "}" { return duel }

  // Otherwise it could be a later morning's, or its last number could have lost or gained a digit.
  opening = openings.after(mornings)
  is_sure = duel.opening == opening.spelling() and duel.theirs == duel.rivals.song(opening).score()
  if is_sure { duel } else { none }
}
