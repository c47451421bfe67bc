import ./commands { listing_of }

const mail = "send it | mail | sends\nend | * | harmless"

test "every judgment is kept, and those with a phrase that no command has are noted" {
  file = """
    # judged in May
    end | send it | mail | sends | 0.5

    end | send | undo | * | edits | 1
    """
  known = parse(file, listing_of(mail))
  expect known.judgments().map(judgment => judgment.distance.units) == [50, 100]
  expect known.stale == [Stale { line_number: 4, phrase: ["send"] }]
}

test "the first bad line is the one that's named" {
  expect parse("\r\nend | end | * | edits | 0\r\nend\r\nsend", listing_of(mail)) fails BadLine {
    line_number: 3,
    ..,
  }
}

test "the commands file's declaration covers the known file too" {
  declared = listing_of("applications: chat, mail\n{mail}")
  expect parse("end | send it | {each("*", "chat", "Mail, chat")} | sends | 0", declared) succeeds
  slip = "end | send it | chat, mial | sends | 0"
  expect parse(slip, declared) fails BadLine { line_number: 1, .. }
  expect parse(slip, listing_of(mail)) succeeds
}

const send_line = "send it | end | mail | sends | 0.60\n"
const end_line = "end | end | * | harmless | 0.00\n"

// The file that results from remembering the judgments of `chosen` in `file`.
fn revised(file: Str, chosen: Str) -> Text {
  listing = listing_of(mail)
  revise(file, parse(chosen, listing).judgments(), listing).contents.utf8_lossy()
}

test "new lines come after all that the file holds, and begin on a fresh line" {
  whole = each("", "\n", "\u{feff}# Mine\r\n\r\n", "END|end|*|edits|.5  # fine \n")
  expect revised(whole, send_line + end_line) == "{whole}{send_line}{end_line}"
  unfinished = each("# mine", " ", "end | end | * | edits | 0", "# mine\r")
  expect revised(unfinished, send_line) == "{unfinished}\n{send_line}"
  expect revised(unfinished, "") == unfinished
}

test "no line is added twice" {
  expect revised("", send_line + end_line + send_line) == send_line + end_line
  expect revised(end_line, end_line + send_line) == end_line + send_line
}

const outdated = "END | Send it | mail | edits | 0.7"
const updated = "send it | end | mail | sends | 0.60"

test "a matching line is rewritten where it stands, and keeps its ending or lack of one" {
  before = each("", "\u{feff}", "# mine\r\n\n\t")
  after = each("", "\r", "\n", "\r\n", "  # a | b", " \r\n{end_line}\n")
  expect revised("{before}{outdated}{after}", send_line) == "{before}{updated}{after}"
  expect revised(outdated, end_line + send_line) == send_line + end_line
}

test "of several matching lines, only the last is rewritten" {
  expect revised("{outdated}\n{outdated}\n", send_line + send_line) == "{outdated}\n{send_line}"
}

test "a line stays if rewriting it would lose any of its judgment" {
  more = each("chat | sends | 0.7", "* | sends | 0.7", "mail | edits | 0.5", "mail | deletes | 0.7")
  file = "{outdated}\nsend it | end | {more}\n"
  expect revised(file, send_line) == file + send_line
}

test "one chosen judgment never overwrites another" {
  wider = "send it | end | * | sends | 0.60\n"
  expect revised(each("", outdated, send_line), send_line + wider) == send_line + wider
  expect revised(send_line, wider + send_line) == send_line + wider
}
