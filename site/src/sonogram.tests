test "a note that rises nine semitones is drawn as one centered stroke, going up" {
  path = strokes(Call { part: :beginning, letters: "T" })
  expect path.starts_with("M22.5 16.5L") and path.ends_with("L33.0 12.0")
}

test "each letter has its own stroke" {
  expect strokes(Call { part: :ending, letters: "ING" }).bytes.count(byte => byte == 'M') == 3
}
