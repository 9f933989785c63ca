import ./calls { Call }

const b = Call { part: :beginning, letters: "B" }

test "a practice has work to lose from its first lesson until it's sung, and then can't change" {
  var practice = Practice("first", openings.after(0))
  expect not practice.has_unsung_work()
  practice.play(:teach(b))
  practice.play(:set_aside(b))
  expect practice.has_unsung_work()
  practice.sing()
  expect practice.score == 1 and not practice.has_unsung_work()
  expect not practice.play(:bring_back(b))
}

test "a saved practice can't have a score that its song didn't earn" {
  var practice = Practice("first", openings.after(0))
  practice.sing()
  text = json.encode(practice)
  expect json.try_decode<Practice>(text) == practice
  expect json.try_decode<Practice>(text.replace(`"score":1`, `"score":72`)) is none
}

test "an opening can be practiced once it's been sung, unless it's an unsung morning's" {
  duels = [Duel { opening: "STAND", rivals: :lar, ours: 0, theirs: 6 }]
  expect obstacle("STAND", duels, "LIGHT") is none and obstacle("STAND", duels, none) is none
  expect obstacle("STAND", duels, "STAND") == :still_to_sing
  expect obstacle("SWING", duels, "LIGHT") == :never_sung
}
