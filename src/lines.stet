// The lines of all three input files, as text.
import ./comments

pub table Problem | message: LogLine {
  not_utf8        | "the line isn't UTF-8"
}

// What a line says, without its comment.
pub fn content(line: [u8]) -> Str {
  text = line.utf8() else fail Problem.not_utf8

  // UTF-16 can pass for UTF-8, but for its zero bytes.
  if line.has(0) { fail Problem.not_utf8 }
  comments.strip(text)
}
