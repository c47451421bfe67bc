test "a line gives two or three phrases, their applications, an effect and a distance" {
  expect parse_line("\u{feff} Send  It | END | Mail,chat | Sends | 0.60  # fine") == Judgment {
    phrases: [["send", "it"], ["end"]],
    scope: :only(["chat", "mail"]),
    effect: :sends,
    distance: 0.6,
  }

  expect parse_line("align|a|line|*|edits|0") == Judgment {
    phrases: [["align"], ["a"], ["line"]],
    scope: :everywhere,
    effect: :edits,
    distance: 0,
  }
}

expect parse_line(each("", " \t", "# send | end | * | sends | 0.60")) is none

test "a judgment's distance is written as for -d" {
  expect parse_line("a | b | * | edits | {each("1.5", "1.500", "+1.5", "15e-1")}")?.distance == 1.5
  expect parse_line(
    "a | b | * | edits | {each("", "-0.1", "0.605", "0,6", "near")}"
  ) fails :bad_distance
}

test "a line that can't be a judgment is refused" {
  expect parse_line(
    each(
      "applications: mail",
      "send | mail | sends",
      "send | mail | sends | 0.60",
      "send | end | mail | sends",
      "a | b | c | d | mail | sends | 0.60",
    )
  ) fails Problem.malformed
  expect parse_line("{each(" | b", "a | ", "a | b | ")} | * | edits | 0") fails :no_phrase
  expect parse_line("a | b | {each("", "mail chat", "*, mail")} | edits | 0") fails :bad_scope
  expect parse_line("a | b | everywhere | edits | 0") fails :named_everywhere
  expect parse_line("a | b | * | {each("", "minor", "edits, sends")} | 0") fails :bad_effect
  expect parse_line(concat([[0xff], " | b | * | edits | 0"])) fails :not_utf8
  expect parse_line("# mine\ra | b | * | edits | 0") fails :odd_break
}

test "a judgment is written in the form that it's read in" {
  line = each(
    "send it | end | chat, mail | sends | 0.60",
    "align | a | line | * | edits | 0.00",
    "c# | see |#general,#random, mail | harmless | 12.05",
  )
  expect parse_line(line)?.line() == line
}

fn judgment_of(line: Str) -> Judgment { parse_line(line) else panic("the line isn't blank") }

test "a judgment includes those with its phrases that agree to no more than it does" {
  judgment = judgment_of("send | end | chat, mail | sends | 0.60")
  within = each(
    "send | end | chat, mail | sends | 0.60",
    "end | send | mail | sends | 0.61",
    "send | end | chat | harmless | 1",
  )
  expect judgment.includes(judgment_of(within))
}

test "a judgment doesn't include one that has other phrases, or is wider, more damaging or closer" {
  judgment = judgment_of("align | a | line | chat, mail | edits | 0.60")
  beyond = each(
    "align | line | a | chat, mail | edits | 0.60",
    "align | a | chat, mail | edits | 0.60",
    "align | a | line | editor, mail | edits | 0.60",
    "align | a | line | * | edits | 0.60",
    "align | a | line | chat, mail | sends | 0.60",
    "align | a | line | chat, mail | edits | 0.59",
  )
  expect not judgment.includes(judgment_of(beyond))
}

test "deletes includes every effect, and no other includes deletes" {
  deletes = judgment_of("send | end | chat, mail | deletes | 0.60")
  other = judgment_of("send | end | chat, mail | {each("sends", "edits", "harmless")} | 0.60")
  expect deletes.includes(deletes) and deletes.includes(other) and not other.includes(deletes)
}

// Pieces of names that mean something in a line, or that change when their case is folded.
table Piece      | text: Str {
  letter         | "A"
  hash           | "#"
  star           | "*"
  comma          | ","
  space          | " "
  no_break_space | "\u{a0}"
  invisible      | "\u{200b}"
  escape         | "\u{1b}"
  accent         | "\u{301}"
  iota_below     | "\u{345}"
  sigma          | "Σ"
  sharp_s        | "ẞ"
  dotted_i       | "İ"
  declaration    | "applications:"
}

type Pieces = List<Piece> where 1 <= it.size <= 4

fn spelled(pieces: [Piece]) -> Text { pieces.map(piece => piece.text).join("") }

test "whatever a command's phrase and applications are, their judgment reads back the same" (
  words: Pieces,
  first: Pieces,
  second: Pieces,
  effect: Effect,
  distance: Distance,
) {
  line = "{spelled(words)}|{spelled(first)},{spelled(second)}|{effect.name}"
  :command(command) = (commands.parse_line(line, 1) catch _ { return }) else return
  phrases: Phrases = [command.phrase, command.phrase]
  judgment = Judgment { phrases, scope: command.scope, effect, distance }
  expect parse_line(judgment.line()) == judgment
}
