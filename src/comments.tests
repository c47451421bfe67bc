table Piece      | text: Str {
  letter         | "é"
  hash           | "#"
  space          | " "
  tab            | "\t"
  no_break_space | "\u{a0}"
  wide_space     | "\u{3000}"
}

test "the words before the first that starts with # are kept" (pieces: List<Piece>) {
  line = pieces.map(piece => piece.text).join("")
  words = unicode.words(line)
  kept_count = words.find_where(word => word.starts_with("#")) else words.size
  expect unicode.words(strip(line)) == words[..kept_count]
}
