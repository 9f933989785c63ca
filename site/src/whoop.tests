fn whoop_for(part: Part, typed: Str, side: Side = :ours) -> Whoop {
  of(Call.parse(part, typed) else panic("not a call"), side)
}

test "each letter has its own curve in each voice, at a pitch that's easy to hear" {
  var curves = List<List<F64>>()
  for part in Part.all {
    for letter in "ABCDEFGHIJKLMNOPQRSTUVWXYZ".chars {
      curve = whoop_for(part, "{letter}").hertz()
      expect not curves.has(curve) and curve.all(hertz => 220.0 < hertz < 2000.0)
      curves.push(curve)
    }
  }
}

// Curves can differ by far less than anyone could hear.
test "any two letters are a semitone apart somewhere, or one has twice the other's overtone" {
  letters = "ABCDEFGHIJKLMNOPQRSTUVWXYZ".bytes
  whoops = Side.all.flat_map(side => {
    Part.all.flat_map(part => letters.map(letter => whoop_for(part, "{Char(letter)}", side)))
  })

  expect whoops.size == 4 * 26
  for later, a in whoops {
    for b in whoops[..later] {
      (tune, other_tune) = (a.hertz(), b.hertz())
      gaps = List.filled_by(tune.size, i => ratio(tune[i], other_tune[i]))

      // A note's ends are too faint to count.
      is_other_tune = gaps[3..gaps.size - 3].any(gap => gap > 1.06)
      expect is_other_tune or ratio(a.harmonics()[2], b.harmonics()[2]) >= 2.0
    }
  }
}

fn ratio(a: F64, b: F64) -> F64 { max(a / b, b / a) }

test "a whoop is its letters' curves in order, and begins and ends in silence" {
  both = whoop_for(:beginning, "ST")
  expect both.hertz() == whoop_for(:beginning, "S").hertz() + whoop_for(:beginning, "T").hertz()
  expect both.loudness().first() == 0.0 and both.loudness().last() == 0.0
  expect both.loudness().any(level => level > 0.9)
}
