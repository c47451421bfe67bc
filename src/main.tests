// The simulated machine that runs the real main, and the samples that several scenes share. The
// scenes are in scenes/, which has a file for each subject. Only README.md's examples are here.
import server/scenarios { CommandResult, read_file, run_command }

pub const pronunciations = """
  ;;; a sample
  align AH0 L AY1 N
  a AH0
  end EH1 N D
  line L AY1 N
  lime L AY1 M
  send S EH1 N D
  write R AY1 T
  right R AY1 T
  read R IY1 D
  read(2) R EH1 D
  red R EH1 D
  """

pub const everything = "commands -p words -c costs"

// Runs a test on a machine that has the files commands, words and costs, and perhaps known.
pub fn with_files(
  list: [u8],
  words: [u8] = pronunciations,
  costs: [u8] = "M N 0.3  # nasals\nS - 0.65\n",
  known: Str? = none,
  scene: fn(),
) {
  var files: List<(Str, [u8])> = [("commands", list), ("words", words), ("costs", costs)]
  if known is some(text) { files.push(("known", text)) }
  scenarios.run(main, autostart: false, files: files, scene)
}

pub fn refusal(message: Str) -> CommandResult {
  CommandResult { exit_code: 2, stderr: "soundalike: {message}\n" }
}

pub fn no_commands() -> CommandResult { refusal("commands: there are no commands") }

pub const small_set = """
  send | mail, chat | sends
  end | * | harmless
  align | editor | edits
  a | editor | edits
  line | editor | harmless

  """

pub const declared_set = """
  applications: editor, mail
  right | * | harmless
  write | * | edits
  upup | mail | deletes
  up | * | harmless

  """

pub const with_known = "{everything} -d 0.6 -k known"

// Runs a test on a machine where `small_set` has three collisions: send with end at 0.60, align
// with a + line at 0, and align with line at 0.40.
pub fn with_judgments(list: Str, judged: Str?, scene: fn()) {
  words = "{pronunciations}\nup AH1 P\nupup AH1 P AH1 P\n"
  with_files(list, words, "S - 0.6\nAH - 0.4\n", judged, scene)
}

pub const send_line = "send | end | chat, mail | sends | 0.60\n"

pub const align_lines =
  "align | a | line | editor | edits | 0.00\nalign | line | editor | edits | 0.40\n"

pub const judged_in_may = "# judged in May\nEND | Send | mail | sends | 0.7  # mail asks first\n"

pub const judged_again =
  "# judged in May\nsend | end | chat, mail | sends | 0.60  # mail asks first\n"

const example_commands: [u8] = embed "../examples/commands.txt"
const example_pronunciations: [u8] = embed "../examples/pronunciations.txt"
const example_costs: [u8] = embed "../examples/costs.txt"
const example_report: [u8] = embed "../examples/report.txt"

test "the README's first example prints the report that it shows" with scenarios {
  with_files(example_commands, example_pronunciations, example_costs, () => {
    expect run_command("{everything} -d 0.6")
      == CommandResult { exit_code: 1, stdout: example_report.utf8_lossy() }
  })
}

test "the README's example of -r saves and prints what it shows" with scenarios {
  saved = """
    send | end | chat, mail | sends | 0.60
    align | a | line | editor | edits | 0.00
    align | line | editor | edits | 0.40

    """
  stdout = """
    UNCHECKED

    "kubectl" has no pronunciation, in:
       "kubectl apply" (line 11, sends)

    Applications: browser (1), chat (1), editor (5), mail (1), terminal (1)
    Known and not shown: 3
    0 collisions among 9 checked commands, with 1 unchecked.

    """
  with_files(example_commands, example_pronunciations, example_costs, () => {
    expect run_command("{with_known} -r 1,minor")
      == CommandResult { exit_code: 1, stdout, stderr: saved }
    expect read_file("known") == saved
    expect run_command(with_known) == CommandResult { exit_code: 1, stdout }
  })
}
