// soundalike COMMANDS --pronunciations FILE... --costs FILE [--sounds FILE] [--max-distance N]
//   [--known FILE [--remember LIST]]
//
// Reads the input files, and prints the collisions among the commands.
import cli
import file_changes
import io
import printf
import ./collisions { Collision }
import ./commands { Listing }
import ./costs { Distance }
import ./findings
import ./inputs { BadInput, Inputs, Request, bad_line, bad_list, read_inputs }
import ./judgments { Judgment }
import ./known { Revised }
import ./lines { BadLine }
import ./options { Options }
import ./report
import ./search
import ./selection
import ./vocabulary

type Unsaved { message: LogLine }

// Puts the collisions that `request` chooses in the known file, and returns all that it then holds.
fn remember(request: Request, found: [Collision], inputs: Inputs) -> List<Judgment> {
  // The list's numbers are those of the report without -r, and all that it chooses is then hidden.
  claim if succeeds {
    every at, collision in findings.without_hidden(found, inputs.judged else []) {
      if selection.is_chosen(at + 1, collision, request.items) {
        findings.is_hidden(collision, result)
      }
    }
  }

  shown = findings.of(found, inputs.judged).shown
  positions = selection.choose(request.items, shown) catch e { fail bad_list(e) }
  chosen = positions.map(at => Judgment.of(shown[at]))
  saved = save_judgments(request, chosen, inputs.listing)
  prove every i, at in positions {
    saved.judgments.has(chosen[i]) and chosen[i].matches(shown[at]) and chosen[i].covers(shown[at])
  }

  prove every at in positions { findings.is_hidden(shown[at], saved.judgments) }
  for change in saved.changes {
    io.print_error(printf.replace_control_chars(change.message()))
  }

  saved.judgments
}

// The file is read again, since another run or an editor may have added to it during the search.
// It's replaced whole, since a torn line that ended in "0." would hide more than was judged.
fn save_judgments(request: Request, chosen: [Judgment], listing: Listing) -> Revised {
  claim if succeeds {
    every judgment in chosen { result.judgments.has(judgment) }
  }

  var saved: Revised? = none, earlier: List<u8>? = none
  io.update(request.file.path(), contents => {
    claim if succeeds {
      result == known.revise(contents else [], chosen, listing).contents
    }

    revised = known.revise(contents else [], chosen, listing)
    (saved, earlier) = (revised, contents.map(bytes => copy bytes))
    revised.contents
  }) catch e {
    match e {
      BadLine(line) => fail bad_line(request.file, line)
      io.Error(cause) => {
        message: LogLine = "{request.file}: can't be written: {cause.reason}"

        // An update can fail after the new file has taken its place, if the folder can't be synced.
        // That isn't undone, since another run or an editor may already have built on it.
        if saved is some(revised)
            and earlier != revised.contents
            and not surely_holds(request.file.path(), earlier) {
          fail Unsaved { message: "{message}, and it may have the new lines" }
        }

        fail Unsaved { message }
      }
    }
  }

  saved else panic("an update that succeeds has called its function")
}

// `contents` is none for a missing file. Nothing is sure of one that can't be read.
fn surely_holds(path: Path, contents: [u8]?) -> Bool {
  now = file_changes.snapshot(path) catch _ { return false }
  now.bytes == contents
}

// Remembers what was asked for, prints the report, and returns whether all is clear.
fn check(inputs: Inputs, limit: Distance) -> Bool fails BadInput | Unsaved | io.Error {
  spec sorted_out = vocabulary.pronounce(inputs.listing.commands, inputs.lexicon)
  spec collisions = search.find_collisions(sorted_out.spoken, inputs.costs, limit)

  // The report is given all that the search finds, among all the commands that can be checked,
  // except what the known file hides.
  claim before report.print(found, words, costs, alphabet) {
    words == sorted_out
      and identical(costs, inputs.costs)
      and identical(alphabet, inputs.alphabet)
      and if inputs.request is some(request) {
        any remember(asked, among, given) returned judged {
          identical(asked, request)
            and among == collisions
            and identical(given, inputs)
            and found.shown == findings.without_hidden(collisions, judged)
        }
      } else {
        found.shown == findings.without_hidden(collisions, inputs.judged else [])
      }
  }

  claim if succeeds {
    any report.print(found, _, _, _) returned _ {
      result == (found.shown.is_empty() and sorted_out.unchecked.is_empty())
    }
  }

  claim if inputs.request is none { save_judgments never called }

  words = vocabulary.pronounce(inputs.listing.commands, inputs.lexicon)
  all = search.find_collisions(words.spoken, inputs.costs, limit)
  judged = if inputs.request is some(request) {
    remember(request, all, inputs)
  } else {
    inputs.judged
  }

  found = findings.of(all, judged)
  report.print(found, words, inputs.costs, inputs.alphabet)
  found.shown.is_empty() and words.unchecked.is_empty()
}

// Only remembering changes a file.
claim never uses files except [files.read, save_judgments]

// It does that by a single update, which takes turns with other runs and keeps a link.
claim never uses files except [files.read, io.update]
claim before io.update { io.update never called }

fn main() -> u8 {
  // What's checked is what was read, at the distance that was asked for.
  claim before check(inputs, limit) {
    any cli.read<Options>(_, _, _, _, _) returned options {
      limit == options.max_distance and any read_inputs(given) returned read_in {
        identical(given, options) and identical(inputs, read_in)
      }
    }
  }

  // Only a bad command line or bad input keeps the commands from being checked.
  claim read_inputs called or cli.read failed _
  claim after read_inputs(_) returned _ { check called }

  // Apart from --help, only a check that found nothing exits with 0.
  claim if result == 0 { check returned true or cli.read failed _ }
  claim not check returned true or result == 0
  claim not check returned false or result == 1

  options = cli.read<Options>("soundalike", reject_repeats: true) catch e { return cli.report(e) }
  inputs = read_inputs(options) catch e { return io.report(2, "soundalike: {e.message}") }
  is_clear = check(inputs, options.max_distance) catch e {
    return match e {
      BadInput(problem) => io.report(2, "soundalike: {problem.message}")
      Unsaved(problem) => io.report(3, "soundalike: {problem.message}")
      io.Error(cause) => io.report(3, "soundalike: the report is incomplete: {cause}")
    }
  }

  if is_clear { 0 } else { 1 }
}
