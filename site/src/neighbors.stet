// The pairs that the player's gibbons sing against, from the easiest to the hardest.
import ./calls { Call, Part }
import ./improvising { best_call }
import ./openings { Opening }
import ./repertoire { Repertoire }

pub table Neighbors | title: Str  | lessons: Int {
  lar               | "Lars"      | 3
  agile             | "Agiles"    | 5
  silvery           | "Silveries" | 7
  hoolock           | "Hoolocks"  | 8
  crested           | "Cresteds"  | 9
  siamang           | "Siamangs"  | 10
}

pub fn Neighbors.next(self) -> Neighbors? { Neighbors.all.get(Int(self) + 1) }

// What they perform at sunrise, and are scored on.
pub fn Neighbors.song(self, opening: Opening) -> Repertoire {
  claim result.is_flawless() and result.has_no_call_twice()
  claim result.beginnings.has(opening.beginning) and result.endings.has(opening.ending)

  rehearse(opening, @lessons)
}

// Returns what a pair sings after this many lessons, if it starts from the opening word.
pub fn rehearse(opening: Opening, lessons: Int) -> Repertoire {
  claim result.is_flawless() and result.has_no_call_twice()
  claim result.beginnings.has(opening.beginning) and result.endings.has(opening.ending)

  var song = Repertoire.of(opening)
  for _ in 0..lessons {
    call = next_call(song) else break
    match call.part {
      :beginning => song.beginnings.push(call.letters)
      :ending => song.endings.push(call.letters)
    }
  }

  song
}

// A call gains a word for each of its partner's, so the singer with fewer calls goes first.
fn next_call(song: Repertoire) -> Call? {
  part: Part = if song.beginnings.size <= song.endings.size { :beginning } else { :ending }
  best_call(song, part) else best_call(song, part.other())
}
