// soundalike COMMANDS --pronunciations FILE... --costs FILE [--sounds FILE] [--max-distance N]
//   [--known FILE [--remember LIST]]
//
// Reads the input files, and prints the collisions among the commands.
import cli
import file_changes
import io
import printf
import ./collisions { Collision }
import ./commands { Listing }
import ./costs { Costs, Distance }
import ./findings
import ./judgments { Judgment }
import ./known { Revised }
import ./lexicon { Lexicon }
import ./lines { BadLine }
import ./report
import ./search
import ./selection
import ./sounds { Accepted, Alphabet }
import ./vocabulary

// Finds voice commands that sound alike, and lists those that could delete or send something first.
// Exits with 0 if all is clear, 1 if there's a collision or an unchecked word, and 2 for bad input.
data Options {
  commands: cli.File,  // lines such as: send it | mail, chat | sends
  pronunciations: Files,  // lines such as: send S EH N D
  costs: cli.File,  // lines such as: M N 0.3
  sounds: cli.File?,  // the sounds to accept in place of CMUdict's 39, such as: s n d t
  max_distance: Distance = 1,  // the furthest apart to report, where one unrelated sound is 1
  known: cli.File?,  // judged collisions to hide, such as: send | end | mail | sends | 0.60
  // collisions of the report to add or update in the known file, such as: 2,4-6,minor
  remember: Text?,
}

type Files = List<cli.File> where it.size > 0

Options is cli.Cli {
  commands as "COMMANDS",
  pronunciations as "-p --pronunciations FILE",
  costs as "-c --costs FILE",
  sounds as "-s --sounds FILE",
  max_distance as "-d --max-distance N",
  known as "-k --known FILE",
  remember as "-r --remember LIST"
}

type BadInput { message: LogLine }
type Unsaved { message: LogLine }

// Which collisions to remember, and where.
type Request { file: cli.File, path: Path, items: List<selection.Item> }

type Inputs {
  listing: Listing,
  lexicon: Lexicon,
  costs: Costs,
  alphabet: Alphabet,
  judged: List<Judgment>?,  // none if there's no known file
  request: Request?,
}
  // A report is always about at least one command, so "all clear" can't mean that none was read.
  claim not @listing.commands.is_empty()

fn bad_line(file: cli.File, line: BadLine) -> BadInput {
  BadInput { message: "{file}: line {line.line_number}: {line.message}" }
}

// Passes each line and its number to `handle`, and says where any problem is.
fn read_lines<E: Shown>(file: cli.File, handle: fn([u8], Int) fails E) {
  var counter = lines.Counter.new()
  path = file.path()
  io.reader(path).each_line(line => counter.read_next(number => handle(line, number))) catch e {
    match e {
      BadLine(line) => fail bad_line(file, line)
      io.Error(cause) => fail BadInput { message: "{file}: {cause.reason}" }
    }
  }
}

// A slip in the costs may still be an accepted sound, and would silently hide the collisions that
// its line was meant to find.
fn warn_of_unused(names: [Text]) {
  if names.is_empty() { return }
  Log.line("soundalike: warning: the costs name sounds that no word has: {names.join(" ")}")
}

fn read_commands(file: cli.File) -> Listing {
  var listing = Listing.new()
  read_lines(file, (line, line_number) => listing.add_line(line, line_number))
  if listing.commands.is_empty() { fail BadInput { message: "{file}: there are no commands" } }
  listing
}

fn read_sounds(listed: cli.File?) -> Accepted {
  file = listed else return Accepted.cmudict()
  var accepted = Accepted.new()
  read_lines(file, (line, _) => accepted.add_line(line))
  accepted
}

fn bad_list(problem: selection.Problem) -> BadInput {
  BadInput { message: "--remember: {problem}" }
}

// An empty list of costs, words or sounds would pass for a known file, and -r would spoil it.
fn refuse_other_input(file: cli.File, options: Options) {
  var others = [options.costs] + options.pronunciations
  if options.sounds is some(listed) { others.push(listed) }
  for other in others {
    is_same = io.is_same_file(file.path(), other.path()) catch e {
      fail BadInput { message: "{e}" }
    }

    if is_same {
      fail BadInput { message: "{file}: the known file can't also be another input" }
    }
  }
}

fn read_known(options: Options, listing: Listing) -> List<Judgment>? {
  file = try options.known
  contents = io.reader(file.path()).read_all() catch e {
    // With -r, it's saving the file that will create it, or say why it can't.
    if options.remember is not none and e.reason is :missing | :not_folder { return [] }
    fail BadInput { message: "{file}: {e.reason}" }
  }

  if options.remember is not none { refuse_other_input(file, options) }
  parsed = known.parse(contents, listing) catch e { fail bad_line(file, e) }
  for line in parsed.stale {
    phrase = line.phrase.join(" ")
    Log.line(
      "soundalike: warning: {file}: line {line.line_number}: no command has this phrase: {phrase}"
    )
  }

  parsed.judgments()
}

fn read_request(options: Options) -> Request? {
  list = try options.remember
  file = options.known else fail BadInput { message: "--remember needs --known (see --help)" }
  items = selection.parse(list) catch e { fail bad_list(e) }
  Request { file, path: file.path(), items }
}

fn read_inputs(options: Options) -> Inputs {
  // A refused line, such as one with an unaccepted sound or an undeclared application, is never
  // passed over.
  claim if succeeds {
    Listing.add_line never failed
      and Accepted.add_line never failed
      and Lexicon.add_line never failed
      and Costs.add_line never failed
      and known.parse never failed
  }

  claim if succeeds {
    any read_commands(_) returned listed { result.listing.commands == listed.commands }
  }

  // Nothing is hidden without -k, and nothing is remembered without -r.
  claim if succeeds {
    (result.judged is none) == (options.known is none)
      and (result.request is none) == (options.remember is none)
  }

  claim if succeeds and result.judged is some(judged) {
    judged.is_empty() or any known.parse(_, _) returned parsed { judged == parsed.judgments() }
  }

  request = read_request(options)
  listing = read_commands(options.commands)
  var words = Lexicon.new(), prices = Costs.new()
  var alphabet = Alphabet.new(read_sounds(options.sounds))
  for file in options.pronunciations {
    read_lines(file, (line, _) => words.add_line(line, edit alphabet))
  }

  pronounced_count = alphabet.all_names().size
  read_lines(options.costs, (line, _) => prices.add_line(line, edit alphabet))
  warn_of_unused(alphabet.all_names()[pronounced_count..])
  judged = read_known(options, listing)
  Inputs { listing, lexicon: words, costs: prices, alphabet, judged, request }
}

// Puts the collisions that `request` chooses in the known file, and returns all that it then holds.
fn remember(request: Request, found: [Collision], inputs: Inputs) -> List<Judgment> {
  // The list's numbers are those of the report without -r, and all that it chooses is then hidden.
  claim if succeeds {
    every at, collision in findings.without_hidden(found, inputs.judged else []) {
      if selection.is_chosen(at + 1, collision, request.items) {
        findings.is_hidden(collision, result)
      }
    }
  }

  shown = findings.of(found, inputs.judged).shown
  positions = selection.choose(request.items, shown) catch e { fail bad_list(e) }
  chosen = positions.map(at => Judgment.of(shown[at]))
  saved = save_judgments(request, chosen, inputs.listing)
  prove every i, at in positions {
    saved.judgments.has(chosen[i]) and chosen[i].matches(shown[at]) and chosen[i].covers(shown[at])
  }

  prove every at in positions { findings.is_hidden(shown[at], saved.judgments) }
  for change in saved.changes {
    io.print_error(printf.replace_control_chars(change.message()))
  }

  saved.judgments
}

// The file is read again, since another run or an editor may have added to it during the search.
// It's replaced whole, since a torn line that ended in "0." would hide more than was judged.
fn save_judgments(request: Request, chosen: [Judgment], listing: Listing) -> Revised {
  claim if succeeds {
    every judgment in chosen { result.judgments.has(judgment) }
  }

  var saved: Revised? = none, earlier: List<u8>? = none
  io.update(request.path, contents => {
    claim if succeeds {
      result == known.revise(contents else [], chosen, listing).contents
    }

    revised = known.revise(contents else [], chosen, listing)
    (saved, earlier) = (revised, contents.map(bytes => copy bytes))
    revised.contents
  }) catch e {
    match e {
      BadLine(line) => fail bad_line(request.file, line)
      io.Error(cause) => {
        message: LogLine = "{request.file}: can't be written: {cause.reason}"

        // An update can fail after the new file has taken its place, if the folder can't be synced.
        // That isn't undone, since another run or an editor may already have built on it.
        if saved is some(revised)
            and earlier != revised.contents
            and not surely_holds(request.path, earlier) {
          fail Unsaved { message: "{message}, and it may have the new lines" }
        }

        fail Unsaved { message }
      }
    }
  }

  saved else panic("an update that succeeds has called its function")
}

// `contents` is none for a missing file. Nothing is sure of one that can't be read.
fn surely_holds(path: Path, contents: [u8]?) -> Bool {
  now = file_changes.snapshot(path) catch _ { return false }
  now.bytes == contents
}

// Remembers what was asked for, prints the report, and returns whether all is clear.
fn check(inputs: Inputs, limit: Distance) -> Bool fails BadInput | Unsaved | io.Error {
  spec sorted_out = vocabulary.pronounce(inputs.listing.commands, inputs.lexicon)
  spec collisions = search.find_collisions(sorted_out.spoken, inputs.costs, limit)

  // The report is given all that the search finds, among all the commands that can be checked,
  // except what the known file hides.
  claim before report.print(found, words, costs, alphabet) {
    words == sorted_out
      and identical(costs, inputs.costs)
      and identical(alphabet, inputs.alphabet)
      and if inputs.request is some(request) {
        any remember(asked, among, given) returned judged {
          identical(asked, request)
            and among == collisions
            and identical(given, inputs)
            and found.shown == findings.without_hidden(collisions, judged)
        }
      } else {
        found.shown == findings.without_hidden(collisions, inputs.judged else [])
      }
  }

  claim if succeeds {
    any report.print(found, _, _, _) returned _ {
      result == (found.shown.is_empty() and sorted_out.unchecked.is_empty())
    }
  }

  claim if inputs.request is none { save_judgments never called }

  words = vocabulary.pronounce(inputs.listing.commands, inputs.lexicon)
  all = search.find_collisions(words.spoken, inputs.costs, limit)
  judged = if inputs.request is some(request) {
    remember(request, all, inputs)
  } else {
    inputs.judged
  }

  found = findings.of(all, judged)
  report.print(found, words, inputs.costs, inputs.alphabet)
  found.shown.is_empty() and words.unchecked.is_empty()
}

// Only remembering changes a file.
claim never uses files except [files.read, save_judgments]

// It does that by a single update, which takes turns with other runs and keeps a link.
claim never uses files except [files.read, io.update]
claim before io.update { io.update never called }

fn main() -> u8 {
  // What's checked is what was read, at the distance that was asked for.
  claim before check(inputs, limit) {
    any cli.read<Options>(_, _, _, _, _) returned options {
      limit == options.max_distance and any read_inputs(given) returned read_in {
        identical(given, options) and identical(inputs, read_in)
      }
    }
  }

  // Only a bad command line or bad input keeps the commands from being checked.
  claim read_inputs called or cli.read failed _
  claim after read_inputs(_) returned _ { check called }

  // Apart from --help, only a check that found nothing exits with 0.
  claim if result == 0 { check returned true or cli.read failed _ }
  claim not check returned true or result == 0
  claim not check returned false or result == 1

  options = cli.read<Options>("soundalike", reject_repeats: true) catch e { return cli.report(e) }
  inputs = read_inputs(options) catch e { return io.report(2, "soundalike: {e.message}") }
  is_clear = check(inputs, options.max_distance) catch e {
    return match e {
      BadInput(problem) => io.report(2, "soundalike: {problem.message}")
      Unsaved(problem) => io.report(3, "soundalike: {problem.message}")
      io.Error(cause) => io.report(3, "soundalike: the report is incomplete: {cause}")
    }
  }

  if is_clear { 0 } else { 1 }
}
