// How a letter is typed, how it looks, and how it would look in lower case.
table Letter          | typed: Str | seen: Str | lower: Str {
  s                   | "s"        | "s"       | "s"
  capital_s           | "S"        | "S"       | "s"
  e                   | "e"        | "e"       | "e"
  acute               | "é"        | "é"       | "é"
  split_acute         | "e\u{301}" | "é"       | "é"
  capital_acute       | "É"        | "É"       | "é"
  split_capital_acute | "E\u{301}" | "É"       | "é"
  open_e              | "ɛ"        | "ɛ"       | "ɛ"
  capital_open_e      | "Ɛ"        | "Ɛ"       | "ɛ"
}

table Stress | mark: Str {
  unmarked   | ""
  weak       | "0"
  primary    | "1"
  secondary  | "2"
}

type Letters = List<Letter> where 1 <= it.size <= 2
data Name { letters: Letters, stress: Stress }
type Line = List<Name> where it.size <= 3
type Lines = List<Line> where it.size <= 4

fn Name.typed(self) -> Text { @letters.map(letter => letter.typed).join("") + @stress.mark }
fn Name.seen(self) -> Text { @letters.map(letter => letter.seen).join("") }
fn Name.lower(self) -> Text { @letters.map(letter => letter.lower).join("") }

test "listed names that look different stay apart, or else the later one's line is refused" (
  file: Lines,
) {
  var accepted = Accepted.new(), listed = List<Name>()
  for names in file {
    line = names.map(name => name.typed()).join(" ")
    listed.extend(names)
    if listed.any(a => listed.any(b => a.lower() == b.lower() and a.seen() != b.seen())) {
      expect accepted.add_line(line) fails :differ_in_case(_, _)
      return
    }

    accepted.add_line(line)
  }

  var alphabet = Alphabet.new(accepted)
  for a in listed {
    for b in listed {
      expect (alphabet.sound(a.typed()) == alphabet.sound(b.typed())) == (a.seen() == b.seen())
    }
  }
}
