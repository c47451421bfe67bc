fn listing_of(file: Str) -> Listing {
  var listing = Listing.new()
  for at, line in file.lines() { listing.add_line(line, at + 1) }
  listing
}

const mail = "send it | mail | sends\nend | * | harmless"

test "every judgment is kept, and those with a phrase that no command has are noted" {
  file = """
    # judged in May
    end | send it | mail | sends | 0.5

    end | send | undo | * | edits | 1
    """
  known = parse(file, listing_of(mail))
  expect known.judgments.map(judgment => judgment.distance.units) == [50, 100]
  expect known.stale == [Stale { line_number: 4, phrase: ["send"] }]
}

test "the first bad line is the one that's named" {
  expect parse("\r\nend | end | * | edits | 0\r\nend\r\nsend", listing_of(mail)) fails BadLine {
    line_number: 3,
    ..,
  }
}

test "the commands file's declaration covers the known file too" {
  declared = listing_of("applications: chat, mail\n{mail}")
  expect parse("end | send it | {each("*", "chat", "Mail, chat")} | sends | 0", declared) succeeds
  slip = "end | send it | chat, mial | sends | 0"
  expect parse(slip, declared) fails BadLine { line_number: 1, .. }
  expect parse(slip, listing_of(mail)) succeeds
}
