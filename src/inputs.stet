// Reads all that the command line names, and refuses bad input.
import cli
import io
import ./commands { Listing }
import ./costs { Costs }
import ./judgments { Judgment }
import ./known
import ./lexicon { Lexicon }
import ./lines { BadLine }
import ./options { Options }
import ./selection
import ./sounds { Accepted, Alphabet }

pub data BadInput { message: LogLine }

// Which collisions to remember, and where.
pub data Request { file: cli.File, items: List<selection.Item> }

pub type Inputs {
  pub readonly listing: Listing,
  pub readonly lexicon: Lexicon,
  pub readonly costs: Costs,
  pub readonly alphabet: Alphabet,
  pub readonly judged: List<Judgment>?,  // none if there's no known file
  pub readonly request: Request?,
}
  // A report is always about at least one command, so "all clear" can't mean that none was read.
  claim not @listing.commands.is_empty()

pub fn bad_line(file: cli.File, line: BadLine) -> BadInput {
  BadInput { message: "{file}: line {line.line_number}: {line.message}" }
}

pub fn bad_list(problem: selection.Problem) -> BadInput {
  BadInput { message: "--remember: {problem}" }
}

// Passes each line and its number to `handle`, and says where any problem is.
fn read_lines<E: Shown>(file: cli.File, handle: fn([u8], Int) fails E) {
  var counter = lines.Counter.new()
  path = file.path()
  io.reader(path).each_line(line => counter.read_next(number => handle(line, number))) catch e {
    match e {
      BadLine(line) => fail bad_line(file, line)
      io.Error(cause) => fail BadInput { message: "{file}: {cause.reason}" }
    }
  }
}

fn read_commands(file: cli.File) -> Listing {
  var listing = Listing.new()
  read_lines(file, (line, line_number) => listing.add_line(line, line_number))
  if listing.commands.is_empty() { fail BadInput { message: "{file}: there are no commands" } }
  listing
}

fn read_sounds(listed: cli.File?) -> Accepted {
  file = listed else return Accepted.cmudict()
  var accepted = Accepted.new()
  read_lines(file, (line, _) => accepted.add_line(line))
  accepted
}

// The two are read together because their order matters. The pronunciations go first, so a sound
// that's new to the alphabet after them is one that no word has.
fn read_words_and_costs(options: Options, edit alphabet: Alphabet) -> (Lexicon, Costs) {
  var words = Lexicon.new(), prices = Costs.new()
  for file in options.pronunciations {
    read_lines(file, (line, _) => words.add_line(line, edit alphabet))
  }

  pronounced_count = alphabet.count()
  read_lines(options.costs, (line, _) => prices.add_line(line, edit alphabet))
  warn_of_unused(alphabet.named_since(pronounced_count))
  (words, prices)
}

// A slip in the costs may still be an accepted sound, and would silently hide the collisions that
// its line was meant to find.
fn warn_of_unused(names: [Text]) {
  if names.is_empty() { return }
  Log.line("soundalike: warning: the costs name sounds that no word has: {names.join(" ")}")
}

// An empty list of costs, words or sounds would pass for a known file, and -r would spoil it.
fn refuse_other_input(file: cli.File, options: Options) {
  var others = [options.costs] + options.pronunciations
  if options.sounds is some(listed) { others.push(listed) }
  for other in others {
    is_same = io.is_same_file(file.path(), other.path()) catch e {
      fail BadInput { message: "{e}" }
    }

    if is_same {
      fail BadInput { message: "{file}: the known file can't also be another input" }
    }
  }
}

fn read_known(options: Options, listing: Listing) -> List<Judgment>? {
  file = try options.known
  contents = io.reader(file.path()).read_all() catch e {
    // With -r, it's saving the file that will create it, or say why it can't.
    if options.remember is not none and e.reason is :missing | :not_folder { return [] }
    fail BadInput { message: "{file}: {e.reason}" }
  }

  if options.remember is not none { refuse_other_input(file, options) }
  parsed = known.parse(contents, listing) catch e { fail bad_line(file, e) }
  for line in parsed.stale {
    phrase = line.phrase.join(" ")
    Log.line(
      "soundalike: warning: {file}: line {line.line_number}: no command has this phrase: {phrase}"
    )
  }

  parsed.judgments()
}

fn read_request(options: Options) -> Request? {
  list = try options.remember
  file = options.known else fail BadInput { message: "--remember needs --known (see --help)" }
  items = selection.parse(list) catch e { fail bad_list(e) }
  Request { file, items }
}

pub fn read_inputs(options: Options) -> Inputs {
  // A refused line, such as one with an unaccepted sound or an undeclared application, is never
  // passed over.
  claim if succeeds {
    Listing.add_line never failed
      and Accepted.add_line never failed
      and Lexicon.add_line never failed
      and Costs.add_line never failed
      and known.parse never failed
  }

  claim if succeeds {
    any read_commands(_) returned listed { result.listing.commands == listed.commands }
  }

  // Nothing is hidden without -k, and nothing is remembered without -r.
  claim if succeeds {
    (result.judged is none) == (options.known is none)
      and (result.request is none) == (options.remember is none)
  }

  claim if succeeds and result.judged is some(judged) {
    judged.is_empty() or any known.parse(_, _) returned parsed { judged == parsed.judgments() }
  }

  request = read_request(options)
  listing = read_commands(options.commands)
  var alphabet = Alphabet.new(read_sounds(options.sounds))
  (words, prices) = read_words_and_costs(options, edit alphabet)
  judged = read_known(options, listing)
  Inputs { listing, lexicon: words, costs: prices, alphabet, judged, request }
}
