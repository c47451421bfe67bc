// soundalike COMMANDS --pronunciations FILE... --costs FILE [--sounds FILE] [--max-distance N]
//   [--known FILE [--remember LIST]]
//
// Reads the input files, and prints the collisions among the commands.
import cli
import io
import ./costs { Distance }
import ./findings
import ./inputs { BadInput, Inputs, read_inputs }
import ./options { Options }
import ./remembering { remember }
import ./report
import ./saving { Unsaved, save_judgments }
import ./search
import ./vocabulary

// Remembers what was asked for, prints the report, and returns whether all is clear.
fn check(inputs: Inputs, limit: Distance) -> Bool fails BadInput | Unsaved | io.Error {
  spec sorted_out = vocabulary.pronounce(inputs.listing.commands, inputs.lexicon)
  spec collisions = search.find_collisions(sorted_out.spoken, inputs.costs, limit)

  // The report is given all that the search finds, among all the commands that can be checked,
  // except what the known file hides.
  claim before report.print(found, words, costs, alphabet) {
    words == sorted_out
      and identical(costs, inputs.costs)
      and identical(alphabet, inputs.alphabet)
      and if inputs.request is some(request) {
        any remember(asked, among, given) returned judged {
          identical(asked, request)
            and among == collisions
            and identical(given, inputs)
            and found.shown == findings.without_hidden(collisions, judged)
        }
      } else {
        found.shown == findings.without_hidden(collisions, inputs.judged else [])
      }
  }

  claim if succeeds {
    any report.print(found, _, _, _) returned _ {
      result == (found.shown.is_empty() and sorted_out.unchecked.is_empty())
    }
  }

  claim if inputs.request is none { save_judgments never called }

  words = vocabulary.pronounce(inputs.listing.commands, inputs.lexicon)
  all = search.find_collisions(words.spoken, inputs.costs, limit)
  judged = if inputs.request is some(request) {
    remember(request, all, inputs)
  } else {
    inputs.judged
  }

  found = findings.of(all, judged)
  report.print(found, words, inputs.costs, inputs.alphabet)
  found.shown.is_empty() and words.unchecked.is_empty()
}

// Only remembering changes a file.
claim never uses files except [files.read, save_judgments]

// It does that by a single update, which takes turns with other runs and keeps a link.
claim never uses files except [files.read, io.update]
claim before io.update { io.update never called }

fn main() -> u8 {
  // What's checked is what was read, at the distance that was asked for.
  claim before check(inputs, limit) {
    any cli.read<Options>(_, _, _, _, _) returned options {
      limit == options.max_distance and any read_inputs(given) returned read_in {
        identical(given, options) and identical(inputs, read_in)
      }
    }
  }

  // Only a bad command line or bad input keeps the commands from being checked.
  claim read_inputs called or cli.read failed _
  claim after read_inputs(_) returned _ { check called }

  // Apart from --help, only a check that found nothing exits with 0.
  claim if result == 0 { check returned true or cli.read failed _ }
  claim not check returned true or result == 0
  claim not check returned false or result == 1

  options = cli.read<Options>("soundalike", reject_repeats: true) catch e { return cli.report(e) }
  inputs = read_inputs(options) catch e { return io.report(2, "soundalike: {e.message}") }
  is_clear = check(inputs, options.max_distance) catch e {
    return match e {
      BadInput(problem) => io.report(2, "soundalike: {problem.message}")
      Unsaved(problem) => io.report(3, "soundalike: {problem.message}")
      io.Error(cause) => io.report(3, "soundalike: the report is incomplete: {cause}")
    }
  }

  if is_clear { 0 } else { 1 }
}
