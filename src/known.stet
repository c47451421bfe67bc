// The known file, which has a line for each collision that the user has judged.
import ./commands { Listing, Phrase }
import ./judgments { Judgment }
import ./lines

// A line with a phrase that no command has, which can't match any collision.
pub data Stale { line_number: Int, phrase: Phrase }

pub data Known { judgments: List<Judgment> = [], stale: List<Stale> = [] }

pub data BadLine { line_number: Int, message: LogLine }

pub fn parse(contents: [u8], listing: Listing) -> Known {
  // A refused line, such as one with an undeclared application, is never passed over.
  claim if succeeds { parse_line never failed }
  claim if succeeds {
    every judgment in result.judgments { listing.first_undeclared(judgment.scope) is none }
  }

  in_use = Set.of(listing.commands.map(command => command.phrase))
  var known = Known {}
  for at, line in contents.lines() {
    line_number = at + 1
    judgment = parse_line(line, line_number, listing) else continue
    if judgment.phrases.first_where(phrase => not in_use.has(phrase)) is some(phrase) {
      known.stale.push(Stale { line_number, phrase })
    }

    known.judgments.push(judgment)
  }

  known
}

// A known file's new contents, all the judgments that they hold, and those of them that are new.
pub data Extended { contents: List<u8>, judgments: List<Judgment>, added: List<Judgment> }

// Appends a line for each of `chosen` that the file doesn't have yet.
pub fn extend(contents: [u8], chosen: [Judgment], listing: Listing) -> Extended {
  claim if succeeds { result.contents.starts_with(contents) }

  // The next run reads the earlier judgments, the chosen ones, and no others.
  claim if succeeds {
    result.judgments == parse(result.contents, listing).judgments
      and result.judgments == parse(contents, listing).judgments + result.added
      and (every judgment in chosen { result.judgments.has(judgment) })
      and every judgment in result.added { chosen.has(judgment) }
  }

  earlier = parse(contents, listing).judgments
  var present = Set.of(earlier), added = List<Judgment>()
  for at, judgment in chosen {
    invariant every one: Judgment { present.has(one) == (earlier.has(one) or added.has(one)) }
    invariant every one in chosen[..at] { present.has(one) }

    if present.add(judgment) { added.push(judgment) }
  }

  is_mid_line = not contents.is_empty() and not contents.ends_with("\n")
  line_break = if is_mid_line and not added.is_empty() { "\n" } else { "" }
  new_lines = added.map(judgment => "{judgment.line()}\n").join("")
  extended = concat([contents, line_break, new_lines])

  // The next run will read these bytes, so a line that it would misread must never be saved.
  reread = parse(extended, listing).judgments
  if reread != earlier + added { panic("a judgment reads back as it was written") }
  Extended { contents: extended, judgments: reread, added }
}

fn parse_line(line: [u8], line_number: Int, listing: Listing) -> Judgment? {
  parsed = judgments.parse_line(line) catch e {
    message = match e {
      commands.Problem(problem) => problem.message()
      judgments.Problem(problem) => problem.message
      lines.Problem(problem) => problem.message
    }

    fail BadLine { line_number, message }
  }

  judgment = try parsed
  if listing.first_undeclared(judgment.scope) is some(name) {
    fail BadLine { line_number, message: commands.Problem.undeclared(name).message() }
  }

  judgment
}
