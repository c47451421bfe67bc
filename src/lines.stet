// The lines of all three input files, as text.
import unicode
import ./comments

pub table Problem | message: LogLine {
  not_utf8        | "the line isn't UTF-8"
}

// What a line says, without its comment. Invisible characters are dropped, since they would set
// apart two names that look the same.
pub fn content(line: [u8]) -> Text {
  text = line.utf8() else fail Problem.not_utf8

  // UTF-16 can pass for UTF-8, but for its zero bytes.
  if line.has(0) { fail Problem.not_utf8 }
  visible = unicode.split_where(text, unicode.is_default_ignorable).join("")
  comments.strip(visible)
}
