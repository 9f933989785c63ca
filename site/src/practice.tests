import ./calls { Call, Letters, Part }
import ./helpers { calls_in, gold_song }
import ./improvising

const b = Call { part: :beginning, letters: "B" }

test "a practice has work to lose from its first lesson until it's sung, and then can't change" {
  var practice = Practice("first", openings.after(0))
  expect not practice.has_unsung_work()
  practice.play(:teach(b))
  practice.play(:set_aside(b))
  expect practice.has_unsung_work()
  practice.sing()
  expect practice.score == 1 and not practice.has_unsung_work()
  expect practice.play(:bring_back(b)) fails :already_sung
}

test "a saved practice can't have a score that its song didn't earn" {
  var practice = Practice("first", openings.after(0))
  practice.sing()
  text = json.encode(practice)
  expect json.try_decode<Practice>(text) == practice
  expect json.try_decode<Practice>(text.replace(`"score":1`, `"score":72`)) is none
}

test "an opening can be practiced once it's been sung, unless it's an unsung morning's" {
  duels = [Duel { opening: "STAND", rivals: :lar, ours: 0, theirs: 6 }]
  expect obstacle("STAND", duels, "LIGHT") is none and obstacle("STAND", duels, none) is none
  expect obstacle("STAND", duels, "STAND") == :still_to_sing
  expect obstacle("SWING", duels, "LIGHT") == :never_sung
}

const ung = Call { part: :ending, letters: "UNG" }

const gold = Repertoire { beginnings: gold_letters(:beginning), endings: gold_letters(:ending) }

fn gold_letters(part: Part) -> List<Letters> {
  calls_in("ST- -AND {gold_song}").filter(call => call.part == part).map(call => call.letters)
}

fn built_on(song: Repertoire) -> Practice {
  Practice.building_on("built", openings.after(0), song) else panic("the song was refused")
}

const ow = Call { part: :ending, letters: "OW" }

test "a full song takes no other call until one is set aside, and a clash takes up room" {
  var practice = built_on(gold)
  expect practice.play(:teach(ung)) fails :full
  expect practice.play(:improvise(:ending)) fails :full
  expect practice.play(:teach(b)) fails :full
  expect practice == built_on(gold) and not practice.has_unsung_work()

  expect practice.play(:set_aside(ow)) succeeds
  expect practice.play(:teach(b)) succeeds
  expect practice.play(:teach(ung)) fails :full
  expect practice.play(:bring_back(ow)) fails :full
  expect practice.play(:set_aside(b)) succeeds
  expect practice.play(:teach(ung)) succeeds
  expect practice.play(:set_aside(ung)) succeeds
  expect practice.play(:bring_back(ow)) succeeds
  expect practice.night.repertoire() == gold
}

test "a song stops growing at 22 calls, however many practices it's carried through" {
  var song = Repertoire.of(openings.after(0))
  for _ in 0..3 {
    var practice = built_on(song)
    for call in improvising.fitting_calls(song, :ending) {
      practice.play(:teach(call)) catch :full | :too_late {}
    }

    practice.sing()
    expect practice.score == 21
      and read(json.encode(Practicing.under_way(practice))) == :under_way(practice)
    song = practice.night.repertoire()
  }
}

test "a song of 23 calls can't be built on, or read from a save" {
  too_long = Repertoire { ..gold, endings: gold.endings + [ung.letters] }
  expect Practice.building_on("built", openings.after(0), too_long) is none

  var practice = built_on(gold)
  expect practice.play(:set_aside(Call { part: :beginning, letters: "L" })) succeeds
  expect practice.play(:teach(ung)) succeeds
  (text, resting) = (json.encode(practice), `"resting":[{"part":"beginning","letters":"L"}]`)
  expect json.try_decode<Practice>(text) == practice
  expect json.try_decode<Practice>(text.replace(resting, `"resting":[]`)) is none
}

test "a saved practice can't know more calls than it carried and had time for" {
  var practice = built_on(gold)
  expect practice.play(:set_aside(ow)) succeeds
  expect practice.play(:teach(b)) succeeds
  (from, to) = each((":57", ":60"), (":20", ":19"), (":20", ":70"), ("carried", "curried"))
  expect json.try_decode<Practice>(json.encode(practice).replace(from, to)) is none
}
