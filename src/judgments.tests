test "a line gives two or three phrases, their applications, an effect and a distance" {
  expect parse_line("\u{feff} Send  It | END | Mail,chat | Sends | 0.60  # fine") == Judgment {
    phrases: [["send", "it"], ["end"]],
    scope: :only(["chat", "mail"]),
    effect: :sends,
    distance: 0.6,
  }

  expect parse_line("align|a|line|*|edits|0") == Judgment {
    phrases: [["align"], ["a"], ["line"]],
    scope: :everywhere,
    effect: :edits,
    distance: 0,
  }
}

expect parse_line(each("", " \t", "# send | end | * | sends | 0.60")) is none

test "the distance is written as for -d" {
  expect parse_line("a | b | * | edits | {each("1.5", "1.500", "+1.5", "15e-1")}")?.distance == 1.5
  expect parse_line(
    "a | b | * | edits | {each("", "-0.1", "0.605", "0,6", "near")}"
  ) fails :bad_distance
}

test "anything else is a bad line" {
  expect parse_line(
    each(
      "applications: mail",
      "send | mail | sends",
      "send | mail | sends | 0.60",
      "send | end | mail | sends",
      "a | b | c | d | mail | sends | 0.60",
    )
  ) fails Problem.malformed
  expect parse_line("{each(" | b", "a | ", "a | b | ")} | * | edits | 0") fails :no_phrase
  expect parse_line("a | b | {each("", "mail chat", "*, mail")} | edits | 0") fails :bad_scope
  expect parse_line("a | b | everywhere | edits | 0") fails :named_everywhere
  expect parse_line("a | b | * | {each("", "minor", "edits, sends")} | 0") fails :bad_effect
  expect parse_line(concat([[0xff], " | b | * | edits | 0"])) fails :not_utf8
  expect parse_line("# mine\ra | b | * | edits | 0") fails :odd_break
}
