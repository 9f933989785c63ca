fn letters_of(found: [Call]) -> List<Letters> { found.map(call => call.letters) }

test "the calls that fit are those that make a word with every partner" {
  song = Repertoire { beginnings: ["B", "ST"], endings: ["AND", "ING"] }
  expect letters_of(fitting_calls(song, :beginning)) == ["BL", "BR", "L", "R", "S", "STR", "W"]
}

test "no fitting call is missed, wherever it splits a word" {
  song = Repertoire { beginnings: ["B", "S", "CL"], endings: ["ING"] }
  var expected = Set<Text>()
  for word in word_list.all {
    for at in max(1, word.size - 5)..word.size {
      ending = word[at..]
      if song.beginnings.all(beginning => word_list.has(beginning + ending)) {
        expected.add(ending)
      }
    }
  }

  found = letters_of(fitting_calls(song, :ending))
  expect found.size > 5 and found.size == expected.size - 1
  for ending in expected {
    expect ending == "ING" or found.any(letters => letters == ending)
  }
}

test "a gibbon improvises the call that keeps most answers open" {
  song = Repertoire { beginnings: ["ST"], endings: ["AND", "ING"] }
  best = Call { part: :beginning, letters: "B" }
  expect best_call(song, :beginning) == best
  expect best_call(song, :beginning, except: [best]) is some(other) and other != best
}

test "there's nothing to improvise in a dead end" {
  expect best_call(Repertoire { beginnings: ["M"], endings: ["ONTH"] }, :beginning) is none
}
