fn listing_of(file: Str) -> Listing {
  var listing = Listing.new()
  for at, line in file.lines() { listing.add_line(line, at + 1) }
  listing
}

const mail = "send it | mail | sends\nend | * | harmless"

test "every judgment is kept, and those with a phrase that no command has are noted" {
  file = """
    # judged in May
    end | send it | mail | sends | 0.5

    end | send | undo | * | edits | 1
    """
  known = parse(file, listing_of(mail))
  expect known.judgments.map(judgment => judgment.distance.units) == [50, 100]
  expect known.stale == [Stale { line_number: 4, phrase: ["send"] }]
}

test "the first bad line is the one that's named" {
  expect parse("\r\nend | end | * | edits | 0\r\nend\r\nsend", listing_of(mail)) fails BadLine {
    line_number: 3,
    ..,
  }
}

test "the commands file's declaration covers the known file too" {
  declared = listing_of("applications: chat, mail\n{mail}")
  expect parse("end | send it | {each("*", "chat", "Mail, chat")} | sends | 0", declared) succeeds
  slip = "end | send it | chat, mial | sends | 0"
  expect parse(slip, declared) fails BadLine { line_number: 1, .. }
  expect parse(slip, listing_of(mail)) succeeds
}

const send_line = "send it | end | mail | sends | 0.60\n"
const end_line = "end | end | * | harmless | 0.00\n"

// The file that results from adding the judgments of `chosen` to `file`.
fn extended(file: Str, chosen: Str) -> Text {
  listing = listing_of(mail)
  extend(file, parse(chosen, listing).judgments, listing).contents.utf8_lossy()
}

test "new lines come after all that the file holds, and begin on a fresh line" {
  whole = each("", "\n", "\u{feff}# Mine\r\n\r\n", "END|end|*|edits|.5  # fine \n")
  expect extended(whole, send_line + end_line) == "{whole}{send_line}{end_line}"
  unfinished = each("# mine", " ", "end | end | * | edits | 0", "# mine\r")
  expect extended(unfinished, send_line) == "{unfinished}\n{send_line}"
  expect extended(unfinished, "") == unfinished
}

test "no line is added twice" {
  expect extended("", send_line + end_line + send_line) == send_line + end_line
  expect extended(end_line, end_line + send_line) == end_line + send_line
}
