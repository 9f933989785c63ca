const sting = Pairing { beginning: "ST", ending: "ING" }
const cl = Call { part: :beginning, letters: "CL" }
const and_ending = Call { part: :ending, letters: "AND" }

test "a clash can be mended by setting aside either of its calls" {
  var night = Rehearsal(sting)
  night.learn(cl, :taught)
  night.learn(and_ending, :taught)
  expect night.repertoire().score() == 0

  night.set_aside(cl)
  expect night.repertoire() == Repertoire { beginnings: ["ST"], endings: ["ING", "AND"] }
  night.bring_back(cl)
  night.set_aside(and_ending)
  expect night.repertoire() == Repertoire { beginnings: ["ST", "CL"], endings: ["ING"] }
  expect night.minutes_left == 54
}

test "a call that's known takes no time, but the mate can learn the same letters" {
  var night = Rehearsal(sting)
  expect night.learn(sting.call(:beginning), :taught) fails :already_known
  night.learn(Call { part: :ending, letters: "ST" }, :improvised)
  expect night.minutes_left == 51
}

test "the night has room for twenty lessons" {
  var night = Rehearsal(sting)
  for letter in "ABCDEFGHIJKLMNOPQRST".chars {
    night.learn(Call { part: :beginning, letters: "{letter}" }, :taught)
  }

  expect night.learn(cl, :taught) fails :too_late
}

test "a song's calls are carried in its order, for nothing, and leave twenty lessons" {
  song = Repertoire { beginnings: ["ST", "S", "B"], endings: ["ING", "AND"] }
  var night = Rehearsal.carrying(sting, song) else panic("the song was refused")
  expect night.repertoire() == song and night.minutes_left == 60
  expect night.known.map(call => call.letters) == ["ST", "S", "B", "ING", "AND"]
  expect night.learn(and_ending, :taught) fails :already_known
  for letter in "ABCDEFGHIJKLMNOPQRST".chars {
    call = Call { part: :ending, letters: "{letter}" }
    night.learn(call, :taught)
    night.set_aside(call)
  }

  expect night.learn(cl, :taught) fails :too_late
}

test "a song can't be carried if it lacks the opening, or has a call twice" {
  song = each(
    repertoire.silent,
    Repertoire { beginnings: ["S"], endings: ["ING"] },
    Repertoire { beginnings: ["ST"], endings: ["AND"] },
    Repertoire { beginnings: ["ST", "S", "S"], endings: ["ING"] },
  )
  expect Rehearsal.carrying(sting, song) is none
}
