// A helper for the tests that need something to search.
import ./commands { listing_of }
import ./sounds { Alphabet }

// The commands of `list` that can be checked with these pronunciations.
pub fn spoken_of(list: Str, pronunciations: Str, edit alphabet: Alphabet) -> List<Spoken> {
  var words = Lexicon.new()
  for line in pronunciations.lines() { words.add_line(line, edit alphabet) }
  pronounce(listing_of(list).commands, words).spoken
}
