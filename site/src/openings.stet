// Each morning starts both pairs from a different word, so that no one repertoire wins every day.
import ./calls { Pairing }
import ./repertoire { is_word }

// Neither pair can give up its opening, so one that wasn't a word would spoil both songs.
pub type Opening = Pairing where is_word(it)

pub const all: List<Pairing> = [
  Pairing { beginning: "ST", ending: "AND" },
  Pairing { beginning: "L", ending: "IGHT" },
  Pairing { beginning: "SW", ending: "ING" },
  Pairing { beginning: "H", ending: "ILL" },
  Pairing { beginning: "R", ending: "AIN" },
  Pairing { beginning: "W", ending: "AKE" },
  Pairing { beginning: "S", ending: "UN" },
  Pairing { beginning: "CL", ending: "ING" },
  Pairing { beginning: "R", ending: "AY" },
  Pairing { beginning: "S", ending: "OUND" },
  Pairing { beginning: "ST", ending: "AR" },
  Pairing { beginning: "P", ending: "EAK" },
  Pairing { beginning: "B", ending: "AND" },
  Pairing { beginning: "S", ending: "ING" },
]

// The build works this out, since the word list is too long for the prover to search.
const are_all_words: Bool = all.all(is_word)

pub proof fn every_opening_is_a_word() { claim are_all_words }

pub fn after(mornings: Size) -> Opening { all[mornings % all.size] }
