// What a pair of gibbons sings, which of its calls clash, and what it scores.
import json { Json }
import ./calls { Call, Letters, Pairing, Part }
import ./word_list

pub data Repertoire { beginnings: List<Letters>, endings: List<Letters> }
pub Repertoire is Json

pub fn is_word(pairing: Pairing) -> Bool { word_list.has(pairing.spelling()) }

pub const silent = Repertoire { beginnings: [], endings: [] }

// The song that's just one pairing.
pub fn Repertoire.of(pairing: Pairing) -> Repertoire {
  Repertoire { beginnings: [pairing.beginning], endings: [pairing.ending] }
}

pub fn Repertoire.calls(self, part: Part) -> [Letters] {
  match part {
    :beginning => @beginnings
    :ending => @endings
  }
}

pub fn Repertoire.call_count(self) -> Int { @beginnings.size + @endings.size }

pub spec fn Repertoire.has_no_call_twice(self) -> Bool {
  @beginnings.all_distinct(letters => letters) and @endings.all_distinct(letters => letters)
}

// Tests that of a song that's been read from a save.
pub fn Repertoire.is_well_formed(self) -> Bool {
  Set.of(@beginnings).size == @beginnings.size and Set.of(@endings).size == @endings.size
}

pub fn Repertoire.has_the_calls_of(self, pairing: Pairing) -> Bool {
  @beginnings.has(pairing.beginning) and @endings.has(pairing.ending)
}

// A night's song starts with its opening.
pub fn Repertoire.first_word(self) -> Text? { (try @beginnings.first()) + (try @endings.first()) }

pub spec fn Repertoire.is_within(self, other: Repertoire) -> Bool {
  (every letters in @beginnings { other.beginnings.has(letters) })
    and (every letters in @endings { other.endings.has(letters) })
}

// Returns the partner's calls that this one makes no word with.
pub fn Repertoire.clashes(self, call: Call) -> List<Letters> {
  claim if call.part == :beginning {
    result == @endings.filter(ending => not word_list.has(call.letters + ending))
  } else {
    result == @beginnings.filter(beginning => not word_list.has(beginning + call.letters))
  }

  @calls(call.part.other()).filter(partner => not is_word(call.paired_with(partner)))
}

// Whether every call from one gibbon fits every answer from the other.
pub fn Repertoire.is_flawless(self) -> Bool {
  claim result == every beginning in @beginnings {
    every ending in @endings { word_list.has(beginning + ending) }
  }

  @beginnings.all(beginning => @endings.all(ending => is_word(Pairing { beginning, ending })))
}

// Two pairings can spell the same word, as S + TAND and ST + AND do, so this is a set.
pub fn Repertoire.spellings(self) -> Set<Text> {
  claim every beginning in @beginnings {
    every ending in @endings { result.has(beginning + ending) }
  }

  claim every spelling in result {
    any beginning in @beginnings {
      any ending in @endings { spelling == beginning + ending }
    }
  }

  claim result.size <= @beginnings.size * @endings.size

  var found = Set<Text>()
  for row, beginning in @beginnings {
    invariant found.size <= row * @endings.size

    for column, ending in @endings {
      invariant found.size <= row * @endings.size + column

      found.add(beginning + ending)
    }
  }

  found
}

pub fn Repertoire.score(self) -> Size {
  claim result == if @is_flawless() { @spellings().size } else { 0 }

  // Nobody gets a point while they sing anything that isn't in the list.
  claim if result > 0 {
    every spelling in @spellings() { word_list.has(spelling) }
  }

  if @is_flawless() { @spellings().size } else { 0 }
}

// Counts the pairings that aren't words.
pub fn Repertoire.silences(self) -> Int {
  claim result
    == @beginnings.sum(beginning => @endings.count(ending => not word_list.has(beginning + ending)))
  claim (result == 0) == @is_flawless()

  @beginnings.sum(letters => @clashes(Call { part: :beginning, letters }).size)
}
