test "a figure keeps its unit, and hours keep their minutes" {
  expect phrases("Wren at 26 m. Got it at 10:12 am.")
    == ["Wren", "at", "26 m.", "Got", "it", "at", "10:12 am."]
  expect phrases("for 1 h 12 min, or 2 h and more")
    == ["for", "1 h 12 min,", "or", "2 h", "and", "more"]
}

test "no word or space is lost" (words: Text) { expect phrases(words).join(" ") == words }
