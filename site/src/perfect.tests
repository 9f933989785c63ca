import ./rehearsal { Rehearsal }

// These change when the list grows.
test "each opening has its perfect score" {
  expect openings.all.map(opening => "{opening.spelling()} {score(opening) else 0}").join(", ")
    == "STAND 72, LIGHT 72, SWING 51, HILL 80, RAIN 72, WAKE 68, SUN 72, CLING 68, RAY 80, "
      + "SOUND 80, STAR 72, PEAK 72, BAND 75, SING 72"
}

test "from every opening, a night's lessons are enough to teach a perfect song" {
  set_time_limit(120s)
  opening = openings.after(each(0..openings.all.size))
  song = song_from(opening)
  var night = Rehearsal(opening)
  for part in Part.all {
    for letters in song.calls(part)[1..] { night.learn(Call { part, letters }, :taught) }
  }

  expect night.repertoire().score() == score(opening)
}

test "the search counts words, and not pairings" {
  opening = Pairing { beginning: "MOU", ending: "SE" }
  bare = Repertoire.of(opening)
  most = Repertoire { beginnings: ["MOU", "MOUS"], endings: ["SE", "E"] }
  expect improve(opening, Leader { song: bare, score: 1 }, bare, most).score == 3
}
