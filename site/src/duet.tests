const cling = Turn { side: :ours, pairing: Pairing { beginning: "CL", ending: "ING" } }
const cland = Turn { side: :ours, pairing: Pairing { beginning: "CL", ending: "AND" } }

test "a call is tried with each of its partner's" {
  song = Repertoire { beginnings: ["ST", "CL"], endings: ["AND", "ING"] }
  expect tryout(:ours, song, cling.pairing.call(:beginning)) == [cland.beats(), cling.beats()]
}

test "a call is first sung alone only if no pairing would sound it" {
  song = Repertoire { beginnings: ["CL", "Z"], endings: ["AND", "OCK"] }
  (call, steps) = each(
    (Call { part: :ending, letters: "AND" }, "solo call silence call silence"),
    (Call { part: :ending, letters: "OCK" }, "call answer call silence"),
    (Call { part: :beginning, letters: "Z" }, "call silence call silence"),
  )
  beats = tryout(:ours, song, call).flat_map(phrase => phrase)
  expect beats.map(beat => Text(beat.step.name)).join(" ") == steps
}

test "whoops speed up to a limit, and silences don't" {
  expect cling.beats().map(beat => beat.length(0)) == [420ms, 530ms]
  expect cland.beats().map(beat => beat.length(200)) == [189ms, 1100ms]
}

test "the pairs trade verses, and the longer song finishes alone" {
  ours = Repertoire { beginnings: ["ST", "B", "CL"], endings: ["AND", "ING"] }
  turns = concert(ours, Repertoire { beginnings: ["H"], endings: ["AT", "OP", "UM"] })
  expect turns.map(turn => turn.pairing.spelling()).join(" ")
    == "STAND STING HAT HOP HUM BAND BING CLAND CLING"
  expect tally(turns[..7], :ours) == 4 and tally(turns, :ours) == 0 and tally(turns, :theirs) == 3
}

test "the running score counts a word once, however often it's sung" {
  split_later = Turn { side: :ours, pairing: Pairing { beginning: "CLI", ending: "NG" } }
  expect tally([cling, split_later], :ours) == 1 and tally([cling, split_later], :theirs) == 0
}
