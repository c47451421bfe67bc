// The known file, which has a line for each collision that the user has judged.
import ./collisions { Collision }
import ./commands { Listing, Phrase }
import ./comments
import ./findings { is_hidden }
import ./judgments { Judgment, Phrases }
import ./lines { BadLine }

// A line with a phrase that no command has, which can't match any collision.
pub data Stale { line_number: Int, phrase: Phrase }

pub data Known {
  judgments: List<Judgment> = [],
  line_numbers: List<Int> = [],  // one for each judgment
  stale: List<Stale> = [],
}

spec fn Known.is_numbered_by(self, file: [[u8]]) -> Bool {
  @line_numbers.size == @judgments.size and every at, number in @line_numbers {
    1 <= number <= file.size and reads_as(file[number - 1], @judgments[at])
  }
}

spec fn reads_as(line: [u8], judgment: Judgment) -> Bool {
  (judgments.parse_line(line) catch _ { none }) == judgment
}

pub fn parse(contents: [u8], listing: Listing) -> Known {
  // A refused line, such as one with an undeclared application, is never passed over.
  claim if succeeds { parse_line never failed }
  claim if succeeds {
    every judgment in result.judgments { listing.first_undeclared(judgment.scope) is none }
  }

  claim if succeeds { result.is_numbered_by(lines_of(contents)) }

  in_use = Set.of(listing.commands.map(command => command.phrase))
  var known = Known {}, counter = lines.Counter.new()
  for line in lines_of(contents) {
    counter.read_next(line_number => {
      judgment = parse_line(line, listing) else return
      if judgment.phrases.first_where(phrase => not in_use.has(phrase)) is some(phrase) {
        known.stale.push(Stale { line_number, phrase })
      }

      known.judgments.push(judgment)
      known.line_numbers.push(line_number)
    })
  }

  known
}

// A judgment that was written over the line with this number, or appended if there's none.
pub data Change { judgment: Judgment, line_number: Int? }

pub fn Change.message(self) -> Text {
  number = @line_number else return @judgment.line()
  "updated line {number}: {@judgment.line()}"
}

// A known file's new contents, all the judgments that they hold, and those of them that are new.
pub data Revised { contents: List<u8>, judgments: List<Judgment>, changes: List<Change> }

// Rewrites or appends a line for each of `chosen` that the file doesn't have yet.
pub fn revise(contents: [u8], chosen: [Judgment], listing: Listing) -> Revised {
  // The next run reads the earlier judgments, the chosen ones, and no others.
  claim if succeeds {
    result.judgments == parse(result.contents, listing).judgments
      and is_merge_of(result.judgments, parse(contents, listing).judgments, chosen)
  }

  // Nothing that the file hid comes back, even with other commands or costs.
  claim if succeeds {
    every collision: Collision {
      if is_hidden(collision, parse(contents, listing).judgments) {
        is_hidden(collision, result.judgments)
      }
    }
  }

  // Every line stays in its place, and only one about a chosen judgment's phrases can change.
  claim if succeeds {
    any rewrite(_, _) returned rewritten {
      result.contents.starts_with(rewritten.join("\n"))
        and rewritten.size == lines_of(contents).size
        and every at, line in lines_of(contents) {
          rewritten[at] == line or any judgment in chosen {
            is_about(line, judgment) and rewritten[at] == rewrite_line(line, judgment)
          }
        }
    }
  }

  earlier = parse(contents, listing)
  (merged, changed) = merge(earlier.judgments, chosen)
  changes =
    changed.map(at => Change { judgment: merged[at], line_number: earlier.line_numbers.get(at) })
  prove every change in changes {
    if change.line_number is some(number) {
      chosen.has(change.judgment) and is_about(lines_of(contents)[number - 1], change.judgment)
    }
  }

  revised =
    append(rewrite(lines_of(contents), changes).join("\n"), merged[earlier.judgments.size..])

  // The next run will read these bytes, so a line that it would misread must never be saved.
  reread = parse(revised, listing).judgments
  if reread != merged { panic("a judgment reads back as it was written") }
  Revised { contents: revised, judgments: reread, changes }
}

spec fn is_about(line: [u8], judgment: Judgment) -> Bool {
  any other: Judgment { reads_as(line, other) and other.key() == judgment.key() }
}

// An earlier judgment keeps its place, or gives it to one that includes it.
spec fn is_merge_of(merged: [Judgment], earlier: [Judgment], chosen: [Judgment]) -> Bool {
  merged.size >= earlier.size
    and (every at, judgment in earlier { merged[at] == judgment or merged[at].includes(judgment) })
    and (every judgment in chosen { merged.has(judgment) })
    and every judgment in merged { earlier.has(judgment) or chosen.has(judgment) }
}

// Returns all the judgments, and the positions of the new ones in the order of `chosen`.
fn merge(earlier: [Judgment], chosen: [Judgment]) -> (List<Judgment>, List<Size>) {
  claim is_merge_of(result.0, earlier, chosen)
  claim every at in result.1 { at < result.0.size and chosen.has(result.0[at]) }

  var last_with_key = Map<Phrases, Size>()
  for at, judgment in earlier { last_with_key[judgment.key()] = at }

  // A phrase that's listed twice makes several collisions that match one line. Remembering one of
  // them mustn't undo another, whether that's judged in this run or was before.
  to_keep = Set.of(chosen)
  var merged = copy earlier, present = Set.of(earlier), changed = List<Size>()
  for done, judgment in chosen {
    invariant is_merge_of(merged, earlier, chosen[..done])
    invariant every one in chosen {
      if present.has(one) { merged.has(one) }
    }

    if not present.add(judgment) { continue }
    if last_with_key.get(judgment.key()) is some(at)
        and not to_keep.has(merged[at])
        and judgment.includes(merged[at]) {
      changed.push(at)
      merged[at] = judgment
    } else {
      changed.push(merged.size)
      merged.push(judgment)
    }
  }

  (merged, changed)
}

fn rewrite(earlier: [[u8]], changes: [Change]) -> List<List<u8>> {
  claim result.size == earlier.size
  claim every at, line in earlier {
    result[at] == line or any change in changes {
      change.line_number == at + 1 and result[at] == rewrite_line(line, change.judgment)
    }
  }

  var rewritten = earlier.map(line => copy line)
  for change in changes {
    number = change.line_number else continue
    rewritten[number - 1] = rewrite_line(earlier[number - 1], change.judgment)
  }

  rewritten
}

fn rewrite_line(line: [u8], judgment: Judgment) -> List<u8> {
  claim line.utf8() is some(text) and result.ends_with(line[comments.strip(text).size..])

  text = line.utf8() else panic("a line that has a judgment is UTF-8")
  lines.replace_content(text, judgment.line()).into_bytes()
}

fn append(contents: [u8], added: [Judgment]) -> List<u8> {
  claim result.starts_with(contents)

  is_mid_line = not contents.is_empty() and not contents.ends_with("\n")
  line_break = if is_mid_line and not added.is_empty() { "\n" } else { "" }
  new_lines = added.map(judgment => "{judgment.line()}\n").join("")
  concat([contents, line_break, new_lines])
}

// A CR stays on its line, where it reads as a space, so that joining these gives the file back.
fn lines_of(contents: [u8]) -> List<[u8]> { contents.split('\n').list() }

fn parse_line(line: [u8], listing: Listing) -> Judgment? {
  claim if succeeds and result is some(judgment) { reads_as(line, judgment) }

  judgment = try judgments.parse_line(line)
  if listing.first_undeclared(judgment.scope) is some(name) {
    fail commands.Problem.undeclared(name)
  }

  judgment
}
