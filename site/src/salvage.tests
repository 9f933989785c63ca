import ./calls { Call }

// Returns a season with this many results, whose last morning may still be today.
fn played(mornings: Int, is_sung: Bool) -> Season {
  var played = Season()
  for _ in 0..mornings {
    played.start_next_morning()
    played.play(:teach(Call { part: :beginning, letters: "B" }))
    played.sing()
  }

  if not is_sung { played.start_next_morning() }
  played
}

test "whichever byte of the night is changed or dropped, the results are kept" {
  game = played(each(0, 1, 3), each(false, true))
  (text, night) = (json.encode(game), json.encode(game.night))
  start = text.cut_text(night).0.size

  // Without its last brace, an unsung night can't be told from a sung one that was cut short.
  end = start + night.size - if game.today is none { 1 } else { 0 }
  stray = each("", "7", "]", "}", "\{", ",", "\"")
  for at in start..end {
    damaged = "{text[..at]}{stray}{text[at + 1..]}"
    kept = json.try_decode<Season>(damaged) else from(damaged) else panic("lost: {damaged}")
    expect kept.duels() == game.duels()
  }
}

// The ways in which a text can be damaged at one place.
type Damage = cut | dropped | changed(Text) | added(Text) | ended(Text)

fn Damage.done_to(self, text: Str, at: Size) -> Text {
  match self {
    :cut => text[..at]
    :dropped => text[..at] + text[at + 1..]
    :changed(stray) => text[..at] + stray + text[at + 1..]
    :added(stray) => text[..at] + stray + text[at..]
    :ended(stray) => text[..at] + stray
  }
}

const strays: List<Text> = ["x", "7", "]", "}", "\{", ",", "\"", "garbage}"]

const damages = [Damage.cut, Damage.dropped]
  + strays.flat_map(stray => [Damage.changed(stray), Damage.added(stray), Damage.ended(stray)])

// Where the last of the earlier mornings' results ends.
fn end_of_the_results(text: Str) -> Size { text.cut(']').0.size }

test "no damage after the earlier mornings' results costs those results" {
  set_time_limit(120s)
  game = played(each(2, 4), each(false, true))
  text = json.encode(game)
  for damage in damages {
    for at in end_of_the_results(text)..text.size {
      damaged = damage.done_to(text, at)
      kept = json.try_decode<Season>(damaged) else from(damaged) else panic("lost: {damaged}")
      expect kept.duels().starts_with(game.earlier)
    }
  }
}

test "nothing is kept of a text that's cut short" {
  text = json.encode(played(2, each(false, true)))
  for at in 0..text.size { expect from(text[..at]) is none }
}

test "a result that's damaged is never mistaken for a morning that wasn't sung" {
  game = played(2, true)
  (text, stray) = (json.encode(game), each("", "7", "}"))
  for at in text.cut_text(`,"today"`).0.size..text.size {
    kept = from("{text[..at]}{stray}{text[at + 1..]}") else continue
    expect kept.earlier == game.duels()
  }
}

test "results are kept whatever the order and spacing of the fields, or if there's no night" {
  win = `{"opening": "STAND", "rivals": "lar", "ours": 8, "theirs": 6}`
  text = each(`{ "today": $, "night": [], "earlier": [$] }`, `{"earlier": [$, $]}`)
  expect from(text.replace("$", win))?.morning() == 3
}
