import ./openings
import ./word_list

test "from every opening, each pair sings only listed words, and more than the pair before" {
  for opening in openings.all {
    var previous = 1
    for pair in Neighbors.all {
      song = rehearse(opening, pair.lessons)
      expect song.spellings().has(opening.spelling())
      for spelling in song.spellings() { expect word_list.all.has(spelling) }
      expect song.score() > previous
      previous = song.score()
    }
  }
}

test "from every opening, the best pair can be beaten within the player's twenty lessons" {
  for opening in openings.all {
    expect rehearse(opening, 20).score() > rehearse(opening, Neighbors.siamang.lessons).score()
  }
}
