test "the list is in capitals and in order, with no word twice" {
  expect all.size > 3700
  for word in all { expect word.bytes.all(letter => letter is 'A'..='Z') }
  for i in 1..all.size { expect all[i - 1] < all[i] }
}

test "it has words of one syllable" {
  expect has(each("ACE", "BAND", "STING", "CLING", "STRENGTH", "GEESE", "WAS", "ZOOM"))
}

test "it has no nonsense, longer words, names or added endings" {
  expect not has(each("", "CLAND", "GIBBON", "FRANCE", "BANDS", "BAKED"))
}
