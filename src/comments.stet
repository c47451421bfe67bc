// Comments, which are written the same way in all the input files.
import unicode

// A comment begins at a # that starts a word, so "c#" can be part of a phrase.
pub fn strip(line: Str) -> Str {
  for (at, char) in unicode.char_indices(line) {
    if char == '#' and ends_between_words(line[..at]) { return line[..at] }
  }

  line
}

// Words break wherever `unicode.words` breaks them, which includes a no-break space. Invisible
// characters don't count.
fn ends_between_words(text: Str) -> Bool {
  (visible, _) = unicode.split_suffix_where(text, unicode.is_default_ignorable)
  (_, spaces) = unicode.split_suffix_where(visible, char => char.is_space())
  visible.is_empty() or not spaces.is_empty()
}

expect strip("M N 0.3  # both are nasal") == "M N 0.3  "
expect strip("# a whole line") == ""
expect strip("new c# file") == "new c# file"
expect strip("M N 0.3\u{a0}# after a no-break space") == "M N 0.3\u{a0}"
expect strip("c\u{200b}# \u{200b}# after a zero-width space") == "c\u{200b}# \u{200b}"
