test "a line gives a phrase, its applications and its effect" {
  expect parse_line(" Send   It | Mail,chat , mail | Sends  # careful", 7) == Command {
    line_number: 7,
    phrase: ["send", "it"],
    scope: :only(["chat", "mail"]),
    effect: :sends,
  }

  expect parse_line("undo|*|edits", 1)
    == Command { line_number: 1, phrase: ["undo"], scope: :everywhere, effect: :edits }
}

expect parse_line(each("", " \t", "# undo | * | edits"), 1) is none

test "a line that can't be a command is refused" {
  expect parse_line(each("undo", "undo | *", "undo | * | edits | twice"), 1) fails :malformed
  expect parse_line(" | * | edits", 1) fails :no_phrase
  expect parse_line(
    "undo | {each("", "mail chat", "mail,", "*, mail", "mail*")} | edits",
    1,
  ) fails :bad_scope
  expect parse_line("undo | * | {each("", "delete", "deletes, sends")}", 1) fails :bad_effect
  expect parse_line(concat([[0xff], " | * | edits"]), 1) fails :not_utf8
}
