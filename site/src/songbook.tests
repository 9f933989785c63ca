import ./calls { Call }

// Sings these beginnings, and goes on to the next morning that has the same opening.
fn sing_stand(edit season: Season, edit book: Songbook, beginnings: Str) -> Bool {
  for typed in beginnings.words() {
    season.play(:teach(Call.parse(:beginning, typed) else panic("not a call")))
  }

  season.sing()
  book.file(season)
  is_new_best = book.is_new_best(:morning(season.morning()))
  season.start_next_morning()
  while season.night.opening.spelling() != "STAND" {
    season.sing()
    season.start_next_morning()
  }

  is_new_best
}

fn kept(book: Songbook) -> Text {
  best = book.best("STAND") else return "nothing"
  "{best.score} {if best.song is :kept(song) { song.beginnings.join(" ") } else { "alone" }}"
}

test "a song is kept if it's better, and a tie keeps the earlier one" {
  var season = Season(), book = Songbook()
  for (beginnings, is_new_best, best) in [
    ("CL", false, "nothing"),
    ("B", true, "2 ST B"),
    ("H", false, "2 ST B"),
    ("", false, "2 ST B"),
    ("H L", true, "3 ST H L"),
    ("B H L CL", false, "3 ST H L"),
  ] {
    expect sing_stand(edit season, edit book, beginnings) == is_new_best
    expect kept(book) == best
  }
}

test "a tie is no new best, but gives its song to a result that had none" {
  var season = Season(), lost = Songbook(), book = Songbook()
  _ = sing_stand(edit season, edit lost, "B")
  book.file(season)
  expect kept(book) == "2 alone"
  expect not sing_stand(edit season, edit book, "H") and kept(book) == "2 ST H"
}

test "a new season's morning isn't taken for the one that had its number before" {
  var lost = Season(), season = Season(), book = Songbook()
  expect sing_stand(edit lost, edit book, "B")
  book.file(season)
  expect not sing_stand(edit season, edit book, "B")
  expect kept(book.without(:morning(1))) == "2 ST B"
}
