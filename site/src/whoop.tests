fn whoop_for(part: Part, typed: Str) -> Whoop {
  of(Call.parse(part, typed) else panic("not a call"))
}

test "each letter has its own curve in each voice, at a pitch that's easy to hear" {
  var curves = List<List<F64>>()
  for part in Part.all {
    for letter in "ABCDEFGHIJKLMNOPQRSTUVWXYZ".chars {
      curve = whoop_for(part, "{letter}").hertz()
      expect not curves.has(curve) and curve.all(hertz => 220.0 < hertz < 2000.0)
      curves.push(curve)
    }
  }
}

test "a whoop is its letters' curves in order, and begins and ends in silence" {
  both = whoop_for(:beginning, "ST")
  expect both.hertz() == whoop_for(:beginning, "S").hertz() + whoop_for(:beginning, "T").hertz()
  expect both.loudness().first() == 0.0 and both.loudness().last() == 0.0
  expect both.loudness().any(level => level > 0.9)
}
