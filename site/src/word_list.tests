test "the list is in capitals and in order, with no word twice" {
  expect all.size > 3700
  for word in all { expect word.bytes.all(letter => letter is 'A'..='Z') }
  for i in 1..all.size { expect all[i - 1] < all[i] }
}

test "it has words of one syllable" {
  expect has(each("ACE", "BAND", "STING", "CLING", "STRENGTH", "GEESE", "WAS", "ZOOM"))
}

test "it has no nonsense, longer words, names or added endings" {
  expect not has(each("", "CLAND", "GIBBON", "FRANCE", "BANDS", "BAKED"))
}

// Every proof takes `has` as the meaning of "in the list", so none of them would notice a slip in
// it.
test "every word is found, and a near miss only if it's listed too" {
  expect lookup.keys() == all
  for word in all { expect has(word) }
  for i in 0..all.size by 10 {
    word = all[i]
    for near in ["{word}S", "S{word}", "{word[1..]}", "{word[..word.size - 1]}"] {
      expect has(near) == all.has(near)
    }
  }
}
