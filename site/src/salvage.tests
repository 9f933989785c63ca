import ./calls { Call }

// Returns a season with this many results, whose last morning may still be today.
fn played(mornings: Int, is_sung: Bool) -> Season {
  var played = Season()
  for _ in 0..mornings {
    played.start_next_morning()
    played.play(:teach(Call { part: :beginning, letters: "B" }))
    played.sing()
  }

  if not is_sung { played.start_next_morning() }
  played
}

// Returns the season that the page would go on with.
fn opened(text: Str) -> Season {
  whole(text) else from(text)?.season else panic("lost: {text}")
}

test "a real save has the scraps that a damaged one is searched for, where they're expected" {
  is_sung = each(false, true)
  game = played(3, is_sung)
  text = json.encode(game)
  (earlier, some(rest)) = text.cut_text("]," + night_name) else panic("the night isn't next")
  expect count_results(earlier) == game.earlier.size and count_results(text) == 3
  expect earlier.contains("}" + start_of_a_later_result)
  expect rest.contains(today_name + ":") == is_sung
  expect rest.ends_with(end_of_a_save) and not rest.ends_with(false_end)
  expect not rest[..rest.size - 1].contains(end_of_a_save)
}

test "whichever byte of the night is changed or dropped, the results are kept" {
  game = played(each(0, 1, 3), each(false, true))
  (text, night) = (json.encode(game), json.encode(game.night))
  start = text.cut_text(night).0.size
  stray = each("", "7", "]", "}", "\{", ",", "\"")
  for at in start..start + night.size {
    damaged = "{text[..at]}{stray}{text[at + 1..]}"
    expect opened(damaged).duels() == game.duels()
  }
}

// The ways in which a text can be damaged at one place.
type Damage = cut | dropped | changed(Text) | added(Text) | ended(Text)

fn Damage.done_to(self, text: Str, at: Size) -> Text {
  match self {
    :cut => text[..at]
    :dropped => text[..at] + text[at + 1..]
    :changed(stray) => text[..at] + stray + text[at + 1..]
    :added(stray) => text[..at] + stray + text[at..]
    :ended(stray) => text[..at] + stray
  }
}

const strays: List<Text> = ["x", "7", "]", "}", "\{", ",", "\"", "garbage}"]

const damages = [Damage.cut, Damage.dropped]
  + strays.flat_map(stray => [Damage.changed(stray), Damage.added(stray), Damage.ended(stray)])

// Where the last of the earlier mornings' results ends.
fn end_of_the_results(text: Str) -> Size { text.cut(']').0.size }

test "no damage after the earlier mornings' results costs those results" {
  set_time_limit(120s)
  game = played(each(2, 4), each(false, true))
  text = json.encode(game)
  for damage in damages {
    for at in end_of_the_results(text)..text.size {
      expect opened(damage.done_to(text, at)).duels().starts_with(game.earlier)
    }
  }
}

test "nothing is kept of a text that's cut short in an earlier result" {
  text = json.encode(played(3, each(false, true)))
  for at in 0..end_of_the_results(text) {
    is_between_results = text[..at].ends_with("}") or text[..at].ends_with("},")
    expect (from(text[..at]) is some(kept) and kept.may_lack_a_result) == is_between_results
    expect from(text[..at]) is none or is_between_results
  }
}

test "an earlier result that's damaged is never skipped" {
  set_time_limit(120s)
  game = played(4, each(false, true))
  text = json.encode(game)
  for damage in damages.filter(damage => damage is not (:cut | :ended(_))) {
    for at in 0..end_of_the_results(text) {
      kept = from(damage.done_to(text, at)) else continue
      expect kept.season.earlier == game.duels()
    }
  }
}

test "a result that's damaged is never mistaken for a morning that wasn't sung" {
  set_time_limit(120s)
  game = played(2, true)
  text = json.encode(game)
  for damage in damages {
    for at in end_of_the_results(text)..text.size {
      damaged = damage.done_to(text, at)

      // A brace straight after the results makes a well-formed save of an unsung morning.
      if damaged == json.encode(Results { earlier: game.earlier, today: none }) { continue }
      kept = from(damaged) else continue
      expect kept.season.earlier == if kept.may_lack_a_result { game.earlier } else { game.duels() }
    }
  }
}

test "a sung morning never opens as an unsung one without a warning" {
  set_time_limit(120s)
  game = played(2, true)
  text = json.encode(game)
  for damage in damages.filter(damage => damage is not :ended(_)) {
    for at in end_of_the_results(text)..text.size {
      damaged = damage.done_to(text, at)
      expect (opened(damaged).duels().size < 2) == (from(damaged)?.may_lack_a_result == true)
    }
  }
}

test "today's result is kept if it's whole, though the text ends with it" {
  game = played(2, true)
  text = json.encode(game)
  expect from(text[..text.size - 1] + each("", "x", "}}"))
    == Salvage { season: Season.after(game.duels()), may_lack_a_result: false }
}

test "results are kept whatever the order and spacing of the fields, or if there's no night" {
  win = `{"opening": "STAND", "rivals": "lar", "ours": 8, "theirs": 6}`
  text = each(`{ "today": $, "night": [], "earlier": [$] }`, `{"earlier": [$, $]}`)
  expect from(text.replace("$", win))?.season.morning() == 3
}
