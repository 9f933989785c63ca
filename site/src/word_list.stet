// The built-in word list, which the player's gibbons and their neighbors all obey. It has English
// words of one syllable, without names, and without the forms that are made by adding -S or -ED.

const source: Str = embed "words.txt"

pub const all: List<Text> = source.words().list().map(word => Text(word))

// This has the same words, in the same order.
pub const lookup: Set<Text> = Set.of(all)

pub fn has(word: Str) -> Bool { lookup.has(word) }
