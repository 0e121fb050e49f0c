// Where a line of words may break.

// The words, split at each space except those inside a figure, such as "10:12 am", "26 m" or
// "1 h 12 min".
pub fn phrases(words: Str) -> List<Text> {
  var found: List<Text> = []
  for word in words.split(' ') {
    if found.last() is some(phrase) and continues(phrase, word) {
      found[found.size - 1].add(" {word}")
    } else {
      found.push(word)
    }
  }

  found
}

fn continues(phrase: Str, word: Str) -> Bool {
  is_digit(phrase.bytes.last()) or (phrase.ends_with(" h") and is_digit(word.bytes.first()))
}

fn is_digit(byte: u8?) -> Bool { byte is some('0'..='9') }
