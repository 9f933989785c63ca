const cling = Turn { side: :ours, pairing: Pairing { beginning: "CL", ending: "ING" } }
const cland = Turn { side: :ours, pairing: Pairing { beginning: "CL", ending: "AND" } }

test "a call is tried with each of its partner's" {
  song = Repertoire { beginnings: ["ST", "CL"], endings: ["AND", "ING"] }
  expect tryout(song, cling.pairing.call(:beginning)) == [cland, cling]
}

test "whoops speed up to a limit, and silences don't" {
  expect cling.beats().map(beat => beat.length(0)) == [420ms, 530ms]
  expect cland.beats().map(beat => beat.length(200)) == [189ms, 1100ms]
}
