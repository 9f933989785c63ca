test "a flawless repertoire scores a point for each word" {
  song = Repertoire { beginnings: ["B", "ST", "BR"], endings: ["AND", "ING"] }
  expect song.score() == 6 and song.silences() == 0
}

test "one failed pairing leaves a silence, and no score" {
  song = Repertoire { beginnings: ["B", "ST", "CL"], endings: ["AND", "ING"] }
  expect song.score() == 0 and song.silences() == 1
}

test "a clash names just the partner's calls that it fails with" {
  song = Repertoire { beginnings: ["B", "ST", "CL"], endings: ["AND", "ING"] }
  expect song.clashes(Call { part: :beginning, letters: "CL" }) == ["AND"]
  expect song.clashes(Call { part: :beginning, letters: "B" }) == []
  expect song.clashes(Call { part: :ending, letters: "ORM" }) == ["B", "CL"]
}

test "a word that's spelled in two ways is one spelling" {
  song = Repertoire { beginnings: ["S", "ST"], endings: ["TAND", "AND"] }
  expect song.spellings() == Set<Text>.of(["STAND", "SAND", "STTAND"])
}

test "a gibbon with no answer scores nothing" {
  expect Repertoire { beginnings: ["B"], endings: [] }.score() == 0
}

test "a flawless repertoire scores once for a word that it spells twice" {
  expect Repertoire { beginnings: ["MOU", "MOUS"], endings: ["E", "SE"] }.score() == 3
}
