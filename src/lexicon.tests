// Writes out how a phrase is said, with / between a word's pronunciations and a comma after it.
fn say(file: [u8], spellings: [Text]) -> Text? {
  var alphabet = Alphabet.new(), lexicon = Lexicon.new()
  for line in file.split('\n') { lexicon.add_line(line, edit alphabet) }
  words = try lexicon.pronounce(spellings)
  words
    .map(word => word.map(way => way.map(sound => alphabet.name(sound)).join(" ")).join(" / "))
    .join(", ")
}

const sample = """
  ;;; CMUdict's own kind of comment
  THE  DH AH0
  THE(1)  DH AH1
  THE(2)  DH IY0
  line l ay n  # in lower case

  (PAREN  P ER0 EH1 N
  """

test "a word has each of its different pronunciations" {
  expect say(sample, ["the", "line"]) == "DH AH / DH IY, L AY N"
  expect say(sample, ["(paren"]) == "P ER EH N"
  expect say("git G IH T\ngit JH IH T", ["git"]) == "G IH T / JH IH T"
}

test "a word isn't guessed from others that are spelled like it" {
  expect say(sample, ["the", each("lines", "lin", "theline", "the-line", "line's")]) is none
}

test "CMUdict's one word in Latin-1 is read" {
  file = concat(["D", [0xc9], "J", [0xc0], "  D EY2 JH AA1\nup AH1 P"])
  expect say(file, ["up"]) == "AH P"
  expect say(file, ["déjà"]) == "D EY JH AA"
}

type Encoding = utf8 | latin1 | utf16_le | utf16_be

// `text` has no character beyond Latin-1.
fn encode(text: Str, encoding: Encoding) -> List<u8> {
  codes = text.char_list().map(char => u8(Int(char)))
  match encoding {
    :utf8 => copy text.bytes
    :latin1 => codes
    :utf16_le => codes.flat_map(code => [code, 0])
    :utf16_be => codes.flat_map(code => [0, code])
  }
}

test "in any encoding, a line is read in full or refused" (
  are_accented: List<Bool>,
  encoding: Encoding,
) {
  word = "w" + are_accented.map(is_accented => if is_accented { "é" } else { "e" }).join("")
  line = "{word}{each(" ", "\t", "\u{a0}")}W EY"
  saved = encode(line, encoding)
  if saved == line.bytes {
    expect say(saved, [word]) == "W EY"
  } else {
    expect say(saved, [word]) fails :not_utf8
  }
}

test "a line that can't be a pronunciation is refused" {
  expect say(each("undo", "undo # to do"), []) fails NoSounds {}
  expect say("undo AH N - D UW", []) fails :dash
  expect say(concat(["undo ", [0xc9]]), []) fails :not_utf8
}

test "a comment after a no-break space isn't taken for sounds" {
  expect say("write R AY T\u{a0}# my own", ["write"]) == "R AY T"
}

test "only a number in parentheses marks another pronunciation" {
  file = "file(s) F AY L Z\nline(12) L AY N"
  expect say(file, ["file(s)", "line"]) == "F AY L Z, L AY N"
  expect say(file, [each("file", "line(12)")]) is none
}
