// The lines of all the input files, as text.
import unicode
import ./comments

pub type Problem = not_utf8 | odd_break

Problem is Shown {
  fn text(self) -> LogLine {
    match self {
      :not_utf8 => "the line isn't UTF-8"
      :odd_break => "lines have to end in LF or CR LF"
    }
  }
}

pub data BadLine { line_number: Int, message: LogLine }

// Numbers the lines of one file as they're read.
pub type Counter { pub readonly count: Size = 0 }

pub fn Counter.new() -> Counter { Counter {} }

// Has `read_line` read the next line, whose number it's given. Any problem becomes a `BadLine`.
pub fn Counter.read_next<E: Shown>(edit self, read_line: fn(Int) fails E) fails BadLine {
  @count += 1
  read_line(@count) catch problem { fail BadLine { line_number: @count, message: "{problem}" } }
}

// What a line says, without its comment. Invisible characters are dropped, since they would set
// apart two names that look the same.
pub fn content(line: [u8]) -> Text {
  text = line.utf8() else fail Problem.not_utf8

  // UTF-16 can pass for UTF-8, but for its zero bytes.
  if line.has(0) { fail Problem.not_utf8 }
  visible = unicode.split_where(text, unicode.is_default_ignorable).join("")

  // An editor may show what follows as a line of its own, which would be lost in this one.
  if unicode.split_where(unicode.trim(visible), is_odd_break).size > 1 { fail Problem.odd_break }
  comments.strip(visible)
}

// Puts `text` in place of what a line says, and keeps its comment and the blanks on either side.
pub fn replace_content(line: Str, text: Str) -> Text {
  uncommented = comments.strip(line)
  (indentation, rest) = unicode.split_prefix_where(uncommented, is_blank)
  (_, gap) = unicode.split_suffix_where(rest, is_blank)
  "{indentation}{text}{gap}{line[uncommented.size..]}"
}

fn is_blank(char: Char) -> Bool { char.is_space() or unicode.is_default_ignorable(char) }

fn is_odd_break(char: Char) -> Bool {
  char is '\r' | '\u{b}' | '\u{c}' | '\u{85}' | '\u{2028}' | '\u{2029}'
}
