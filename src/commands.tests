test "a line gives a phrase, its applications and its effect" {
  expect parse_line(" Send   It | Mail,chat , mail | Sends  # careful", 7) == :command(Command {
    line_number: 7,
    phrase: ["send", "it"],
    scope: :only(["chat", "mail"]),
    effect: :sends,
  })

  expect parse_line("undo|*|edits", 1)
    == :command(Command { line_number: 1, phrase: ["undo"], scope: :everywhere, effect: :edits })
}

expect parse_line(each("", " \t", "# undo | * | edits"), 1) is :blank

test "a line that can't be a command is refused" {
  expect parse_line(each("undo", "undo | *", "undo | * | edits | twice"), 1) fails :malformed
  expect parse_line(" | * | edits", 1) fails :no_phrase
  expect parse_line(
    "undo | {each("", "mail chat", "mail,", "*, mail", "mail*")} | edits",
    1,
  ) fails :bad_scope
  expect parse_line("undo | * | {each("", "delete", "deletes, sends")}", 1) fails :bad_effect
  expect parse_line(concat([[0xff], " | * | edits"]), 1) fails :not_utf8
}

pub fn listing_of(file: Str) -> Listing {
  var listing = Listing.new()
  for at, line in file.lines() { listing.add_line(line, at + 1) }
  listing
}

test "a declaration's names are written as a command's are" {
  line = each("applications: chat, mail", " Applications:Mail ,CHAT,\u{a0}mail\u{200b}  # mine")
  expect parse_line(line, 1) == :declaration(["chat", "mail"])
  expect parse_line(
    "applications:{each("", " # mail", "*", " *", " mail, *", " mail*", " mail chat", " mail,")}",
    1,
  ) fails :bad_declaration
  expect parse_line(
    each("applications mail", "application: mail", "applications: mail | sends"),
    1,
  ) fails :malformed
}

test "a line with bars is a command, whatever its phrase" {
  expect listing_of("applications: list | mail | harmless").commands[0].phrase
    == ["applications:", "list"]
}

test "the applications are declared once, before the first command" {
  expect listing_of(
    "# mine\n\napplications: mail\nsend | Mail | sends\nup | * | edits"
  ).commands.size == 2
  earlier =
    each("applications: mail", "applications: chat", "send | mail | sends", "up | * | edits")
  expect listing_of("{earlier}\napplications: mail") fails :misplaced_declaration
}

test "without a declaration, any name is accepted" {
  expect listing_of("sent | mial, everywhere2 | harmless").commands[0].scope
    == :only(["everywhere2", "mial"])
}
