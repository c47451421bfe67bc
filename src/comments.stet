// Comments, which are written the same way in all three input files.

// A comment begins at a # that starts a word, so "c#" can be part of a phrase.
pub fn strip(line: Str) -> Str {
  for at, byte in line.bytes {
    if byte == '#' and (at == 0 or line[at - 1].is_space()) { return line[..at] }
  }

  line
}

expect strip("M N 0.3  # both are nasal") == "M N 0.3  "
expect strip("# a whole line") == ""
expect strip("new c# file") == "new c# file"
