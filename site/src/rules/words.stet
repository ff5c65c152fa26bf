// The built-in words, in capitals. A window may be finished with any of them. A link may hold any
// of them too, so none may be removed, and the list doesn't depend on the subjects.

// Each regular word also counts with its S ending, and the others count only as they're written.
const regular: Str = embed "words/regular.txt"
const other: Str = embed "words/other.txt"

pub const built_in: Set<Text> = all_words()

fn all_words() -> Set<Text> {
  var all = Set<Text>()
  for word in regular.upper_ascii().words() {
    all.add(word)
    all.add(with_s(word))
  }

  for word in other.upper_ascii().words() { all.add(word) }
  all
}

fn with_s(word: Str) -> Text {
  if ["S", "X", "Z", "CH", "SH"].any(ending => word.ends_with(ending)) { return "{word}ES" }
  if word.strip_suffix("Y") is some(stem) and not "AEIOU".has(stem[stem.size - 1]) {
    return "{stem}IES"
  }

  "{word}S"
}

pub fn is_word(letters: [u8]) -> Bool {
  claim result == any word in built_in { word.bytes == letters }
  claim never panics

  letters.utf8() is some(text) and built_in.has(text)
}

expect ["PEAR", "PEARS", "FOXES", "BERRIES", "KEYS", "GEESE", "AURORA"].all(word => is_word(word))
expect not ["", "A", "PEA R", "pear", "GEESES", "BERRYS"].any(word => is_word(word))
expect built_in.all(word => word.size >= 3 and word.bytes.all(letter => letter is 'A'..='Z'))
