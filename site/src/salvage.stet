// What can be kept of a saved game that can't be read as a whole.
import json { Json }
import ./season { Duel, Season }

// A saved Season, apart from its night.
data Results { earlier: List<Duel>, today: Duel? }
Results is Json

// Returns the season to go on with, if the text's results can be read and its night can't.
pub fn from(text: Str) -> Season? {
  // A game that can be read is left alone.
  claim if json.try_decode<Season>(text) is not none { result is none }

  // Otherwise no result that can be read is lost or changed, and no morning is sung twice.
  claim if json.try_decode<Season>(text) is none and json.try_decode<Results>(text) is some(read) {
    result is some(kept)
      and kept.today is none
      and kept.earlier
        == if read.today is some(sung) { read.earlier + [sung] } else { read.earlier }
  }

  if json.try_decode<Season>(text) is not none { return none }
  results = json.try_decode<Results>(text) else try read_around_the_night(text)
  Season.after(if results.today is some(sung) { results.earlier + [sung] } else { results.earlier })
}

// A save is written as {"earlier":[…],"night":{…},"today":{…}}, so its results can be whole even
// if its night isn't JSON any more.
fn read_around_the_night(text: Str) -> Results? {
  (earlier, some(rest)) = text.cut(']') else return none
  (night, today) = rest.cut_text(`"today":`)
  if today is some(sung) {
    return json.try_decode<Results>(earlier + `],"today":` + sung)
  }

  // If the text was cut short, or has what's left of a result, then the morning may have been sung.
  if not night.ends_with(`}}`) or night.contains(`"rivals"`) { return none }
  json.try_decode<Results>(earlier + `]}`)
}
