// Comments, which are written the same way in all the input files.
import unicode

// A comment begins at a # that starts a word, so "c#" can be part of a phrase. Words
// break wherever `unicode.words` breaks them, which includes a no-break space.
pub fn strip(line: Str) -> Str {
  var starts_word = true
  for (at, char) in unicode.char_indices(line) {
    if char == '#' and starts_word { return line[..at] }
    starts_word = char.is_space()
  }

  line
}

expect strip("M N 0.3  # both are nasal") == "M N 0.3  "
expect strip("# a whole line") == ""
expect strip("new c# file") == "new c# file"
expect strip("M N 0.3\u{a0}# after a no-break space") == "M N 0.3\u{a0}"
