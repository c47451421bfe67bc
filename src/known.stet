// The known file, which has a line for each collision that the user has judged.
import ./collisions { Collision }
import ./commands { Listing, Phrase }
import ./comments
import ./findings { is_hidden }
import ./judgments { Judgment, Phrases }
import ./lines { BadLine }

// A line with a phrase that no command has, which can't match any collision.
pub data Stale { line_number: Int, phrase: Phrase }

// A line that has a judgment.
pub data Entry { line_number: Int, judgment: Judgment }

pub data Known { entries: List<Entry> = [], stale: List<Stale> = [] }

// This moves them out, since copying a long file's judgments would slow a run down.
pub fn Known.judgments(take self) -> List<Judgment> {
  claim result == (old @entries).map(entry => entry.judgment)

  var moved = List<Judgment>()
  moved.reserve(@entries.size)
  for entry in take @entries { moved.push(entry.judgment) }
  moved
}

spec fn Entry.is_in(self, file: [[u8]]) -> Bool {
  1 <= @line_number <= file.size and reads_as(file[@line_number - 1], @judgment)
}

spec fn reads_as(line: [u8], judgment: Judgment) -> Bool {
  (judgments.parse_line(line) catch _ { none }) == judgment
}

pub fn parse(contents: [u8], listing: Listing) -> Known {
  // A refused line, such as one with an undeclared application, is never passed over.
  claim if succeeds { parse_line never failed }
  claim if succeeds {
    every entry in result.entries { listing.first_undeclared(entry.judgment.scope) is none }
  }

  claim if succeeds {
    every entry in result.entries { entry.is_in(lines_of(contents)) }
  }

  in_use = Set.of(listing.commands.map(command => command.phrase))
  var known = Known {}, counter = lines.Counter.new()
  for line in lines_of(contents) {
    counter.read_next(line_number => {
      judgment = parse_line(line, listing) else return
      if judgment.phrases.first_where(phrase => not in_use.has(phrase)) is some(phrase) {
        known.stale.push(Stale { line_number, phrase })
      }

      known.entries.push(Entry { line_number, judgment })
    })
  }

  known
}

// How a judgment gets into the file.
pub type Change = rewrite(line_number: Int, judgment: Judgment) | append(Judgment)

pub fn Change.message(self) -> Text {
  match self {
    :rewrite(line_number, judgment) => "updated line {line_number}: {judgment.line()}"
    :append(judgment) => judgment.line()
  }
}

// A known file's new contents, all the judgments that they hold, and those of them that are new.
pub data Revised { contents: List<u8>, judgments: List<Judgment>, changes: List<Change> }

// Rewrites or appends a line for each of `chosen` that the file doesn't have yet.
pub fn revise(contents: [u8], chosen: [Judgment], listing: Listing) -> Revised {
  // The next run reads the earlier judgments, the chosen ones, and no others.
  claim if succeeds {
    result.judgments == parse(result.contents, listing).judgments()
      and is_merge_of(result.judgments, parse(contents, listing).judgments(), chosen)
  }

  // Nothing that the file hid comes back, even with other commands or costs.
  claim if succeeds {
    every collision: Collision {
      if is_hidden(collision, parse(contents, listing).judgments()) {
        is_hidden(collision, result.judgments)
      }
    }
  }

  // Every line stays in its place, and only one about a chosen judgment's phrases can change.
  claim if succeeds {
    any rewrite(_, _) returned rewritten {
      result.contents.starts_with(rewritten.join("\n"))
        and rewritten.size == lines_of(contents).size
        and every at, line in lines_of(contents) {
          rewritten[at] == line or any judgment in chosen {
            is_about(line, judgment) and rewritten[at] == rewrite_line(line, judgment)
          }
        }
    }
  }

  (merged, changes) = merge(parse(contents, listing), chosen)
  revised = append(rewrite(lines_of(contents), changes).join("\n"), changes)

  // The next run will read these bytes, so a line that it would misread must never be saved.
  reread = parse(revised, listing).judgments()
  if reread != merged { panic("a judgment reads back as it was written") }
  Revised { contents: revised, judgments: reread, changes }
}

spec fn is_about(line: [u8], judgment: Judgment) -> Bool {
  any other: Judgment { reads_as(line, other) and other.key() == judgment.key() }
}

// An earlier judgment keeps its place, or gives it to one that includes it.
spec fn is_merge_of(merged: [Judgment], earlier: [Judgment], chosen: [Judgment]) -> Bool {
  merged.size >= earlier.size
    and (every at, judgment in earlier { merged[at] == judgment or merged[at].includes(judgment) })
    and (every judgment in chosen { merged.has(judgment) })
    and every judgment in merged { earlier.has(judgment) or chosen.has(judgment) }
}

// Only a chosen judgment is written, and only over a line that has its phrases.
spec fn Change.is_allowed(self, earlier: [Entry], chosen: [Judgment]) -> Bool {
  match self {
    :append(judgment) => chosen.has(judgment)
    :rewrite(line_number, judgment) => chosen.has(judgment) and any entry in earlier {
      entry.line_number == line_number and entry.judgment.key() == judgment.key()
    }
  }
}

// Where a judgment is among the file's judgments, and among its lines.
data Place { position: Size, line_number: Int }

// Decides for each of `chosen` whether it rewrites a line, is appended or is there already. Returns
// all the judgments that the file will then hold, and the changes in the order of `chosen`.
fn merge(take earlier: Known, chosen: [Judgment]) -> (List<Judgment>, List<Change>) {
  claim is_merge_of(result.0, (old earlier).judgments(), chosen)

  claim every change in result.1 { change.is_allowed((old earlier).entries, chosen) }

  var last_with_key = Map<Phrases, Place>()
  for position, entry in earlier.entries {
    invariant every key, place in last_with_key {
      earlier.entries.get(place.position) is some(last)
        and last.line_number == place.line_number
        and last.judgment.key() == key
    }

    last_with_key[entry.judgment.key()] = Place { position, line_number: entry.line_number }
  }

  all_chosen = Set.of(chosen)
  var merged = earlier.judgments(), present = Set.of(merged), changes = List<Change>()
  for done, judgment in chosen {
    invariant is_merge_of(merged, (old earlier).judgments(), chosen[..done])
    invariant every change in changes { change.is_allowed((old earlier).entries, chosen) }
    invariant every one in chosen {
      if present.has(one) { merged.has(one) }
    }

    if not present.add(judgment) { continue }
    if last_with_key.get(judgment.key()) is some(last)
        and can_replace(judgment, merged[last.position], all_chosen) {
      changes.push(:rewrite(last.line_number, judgment))
      merged[last.position] = judgment
    } else {
      changes.push(:append(judgment))
      merged.push(judgment)
    }
  }

  (merged, changes)
}

// A phrase that's listed twice makes several collisions that match one line. Remembering one of
// them mustn't undo another, whether that's chosen in this run or was judged before.
fn can_replace(new: Judgment, standing: Judgment, all_chosen: Set<Judgment>) -> Bool {
  not all_chosen.has(standing) and new.includes(standing)
}

fn rewrite(earlier: [[u8]], changes: [Change]) -> List<List<u8>> {
  claim result.size == earlier.size
  claim every at, line in earlier {
    result[at] == line or any change in changes {
      change is :rewrite(number, judgment)
        and number == at + 1
        and result[at] == rewrite_line(line, judgment)
    }
  }

  var rewritten = earlier.map(line => copy line)
  for change in changes {
    :rewrite(number, judgment) = change else continue
    rewritten[number - 1] = rewrite_line(earlier[number - 1], judgment)
  }

  rewritten
}

fn rewrite_line(line: [u8], judgment: Judgment) -> List<u8> {
  claim line.utf8() is some(text) and result.ends_with(line[comments.strip(text).size..])

  text = line.utf8() else panic("a line that has a judgment is UTF-8")
  lines.replace_content(text, judgment.line()).into_bytes()
}

fn append(contents: [u8], changes: [Change]) -> List<u8> {
  claim result.starts_with(contents)

  var new_lines = ""
  for change in changes {
    if change is :append(judgment) { new_lines.add("{judgment.line()}\n") }
  }

  is_mid_line = not contents.is_empty() and not contents.ends_with("\n")
  line_break = if is_mid_line and not new_lines.is_empty() { "\n" } else { "" }
  concat([contents, line_break, new_lines])
}

// A CR stays on its line, where it reads as a space, so that joining these gives the file back.
fn lines_of(contents: [u8]) -> List<[u8]> { contents.split('\n').list() }

fn parse_line(line: [u8], listing: Listing) -> Judgment? {
  claim if succeeds and result is some(judgment) { reads_as(line, judgment) }

  judgment = try judgments.parse_line(line)
  if listing.first_undeclared(judgment.scope) is some(name) {
    fail commands.Problem.undeclared(name)
  }

  judgment
}
