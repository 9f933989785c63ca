import ./calls { Call }
import ./season { Season }

// Has STAND 2, LIGHT 2 and SWING 2, each with its song.
fn three_songs() -> Songbook {
  var season = Season(), book = Songbook()
  for _ in 0..3 {
    season.start_next_morning()
    season.play(:teach(Call { part: :beginning, letters: "S" }))
    season.sing()
    book.file(season)
  }

  book
}

fn read_back(text: Str) -> Songbook { read(text) else panic("a songbook is always read") }

const light = `{"kept":{"beginnings":["L","S"],"endings":["IGHT"]}}`

test "a real save has the names that a damaged one is searched for, where they're expected" {
  (entries, end) = json.encode(three_songs()).cut_text(losses_name)
  pieces = entries.split_text("\{" + opening_name).list()[1..]
  expect end == ":[]}" and pieces.size == 3 and not has_run_together(entries)
  for piece in pieces {
    (start, song) = piece.cut_text(song_name)
    expect start.contains(score_name) and song?.starts_with(`:{"kept"`) == true
  }
}

test "an entry that runs into the one before is reported, as well as the song that it spoils" {
  kept = read_back(json.encode(three_songs()).replace(`"opening":"SWING"`, `"openinx":"SWING"`))
  expect kept.losses == [:song("LIGHT"), :something] and kept.best("SWING") is none
}

test "whichever byte of a kept song is changed or dropped, only that song is lost" {
  book = three_songs()
  text = json.encode(book)
  start = text.cut_text(light).0.size
  stray = each("", "7", "]", "}", "\{", ",", "\"", "Z")
  for at in start..start + light.size {
    damaged = "{text[..at]}{stray}{text[at + 1..]}"
    if damaged == text { continue }
    kept = read_back(damaged)
    expect kept.losses == [:song("LIGHT")] and kept.best_score("LIGHT") == 2
    expect kept.entries.filter(entry => entry.song is :kept(_))
      == [book.entries[0], book.entries[2]]
  }
}

test "a song that isn't one is lost, and its score stands" {
  song = each("null", "7", `{}`, light.replace(`"S"`, `"L"`), light.replace(`"IGHT"`, ""))
  kept = read_back(json.encode(three_songs()).replace(light, song))
  expect kept.losses == [:song("LIGHT")] and kept.best_score("LIGHT") == 2
}

test "a score that its song contradicts is never a best" {
  text = json.encode(three_songs())
  kept = read_back(text.replace(`"LIGHT","score":2`, `"LIGHT","score":72`))
  expect kept.losses == [:best("LIGHT")] and kept.best("LIGHT") is none and kept.entries.size == 2
}

test "a song from SWING isn't taken for one from SING, though it has that word" {
  kept = read_back(json.encode(three_songs()).replace("SWING", "SING"))
  expect kept.losses == [:something] and kept.best("SING") is none
}

test "wherever a book is damaged or cut short, no best is made up, and none goes unreported" {
  book = three_songs()
  text = json.encode(book)
  stray: Text? = each(none, "", "7", "}", "\"")
  for at in 0..text.size {
    kept = read_back(
      if stray is some(byte) { "{text[..at]}{byte}{text[at + 1..]}" } else { "{text[..at]}" }
    )
    for opening in openings.all.map(pairing => pairing.spelling()) {
      expect kept.best_score(opening) is 0 or kept.best_score(opening) == book.best_score(opening)
      if kept.best(opening)?.song != book.best(opening)?.song {
        expect kept.losses.any(
          loss => loss == :something or loss == :song(opening) or loss == :best(opening)
        )
      }
    }
  }
}
