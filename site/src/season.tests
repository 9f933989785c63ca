import ./calls { Call }

fn sing_with(edit season: Season, beginnings: [Str]) {
  for typed in beginnings {
    season.play(:teach(Call.parse(:beginning, typed) else panic("not a call")))
  }

  season.sing()
}

test "only a win brings on the next pair, though every morning has a new word" {
  (count, outcome, rivals) = each(
    (4, Outcome.lost, Neighbors.lar),
    (5, Outcome.tied, Neighbors.lar),
    (6, Outcome.won, Neighbors.agile),
  )
  var season = Season()
  sing_with(edit season, ["B", "H", "L", "S", "W", "GR"][..count])
  expect season.today?.outcome() == outcome
  expect season.rivals() == :lar

  season.start_next_morning()
  expect season.rivals() == rivals and season.night.opening.spelling() == "LIGHT"
}

test "a morning can't be skipped" {
  var season = Season()
  season.start_next_morning()
  expect season == Season()
}

test "the last pair and the openings keep coming round" {
  win = Duel { opening: "STAND", rivals: :lar, ours: 9, theirs: 6 }
  var season = Season { ..Season(), earlier: List.filled(openings.all.size - 1, win), today: win }
  season.start_next_morning()
  expect season.rivals() == :siamang and season.night.opening.spelling() == "STAND"
}

test "a saved morning can't have carried calls" {
  var season = Season()
  sing_with(edit season, ["B"])
  text = json.encode(season)
  expect json.try_decode<Season>(text) == season and not text.contains("carried")
  expect json.try_decode<Season>(text.replace(":57", `:60,"carried":1`)) is none
}
