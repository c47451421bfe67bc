// These tests run the real main on a simulated machine.
import server/scenarios { CommandResult, run_command, start_command, write_file }

const pronunciations = """
  ;;; a sample
  align AH0 L AY1 N
  a AH0
  end EH1 N D
  line L AY1 N
  lime L AY1 M
  send S EH1 N D
  write R AY1 T
  right R AY1 T
  read R IY1 D
  read(2) R EH1 D
  red R EH1 D
  """

const everything = "commands -p words -c costs"

// Runs a test on a machine that has these commands, and the sample's sounds.
fn with_commands(list: Str, scene: fn()) {
  files: [(Str, [u8])] = [
    ("commands", list),
    ("words", pronunciations),
    ("costs", "M N 0.3  # nasals\nS - 0.65\n"),
  ]
  scenarios.run(main, autostart: false, files: files, scene)
}

test "collisions are printed with their sounds aligned, and the dangerous ones first"
    with scenarios {
  list = """
    right | * | harmless
    write | * | harmless
    line  | editor, shell | harmless
    lime  | shell, editor | edits

    # Mail
    end   | * | harmless
    send  | mail | sends
    """
  stdout = """
    COULD DELETE OR SEND SOMETHING

    1. "end" sounds like "send" in mail, at distance 0.65
       line 7, harmless  -     EH  N  D
       line 8, sends     S     EH  N  D
       cost              0.65

    COULD EDIT SOMETHING

    2. "line" sounds like "lime" in editor and shell, at distance 0.30
       line 3, harmless  L  AY  N
       line 4, edits     L  AY  M
       cost                     0.3

    HARMLESS

    3. "right" sounds like "write" everywhere, at distance 0.00
       line 1, harmless  R  AY  T
       line 2, harmless  R  AY  T

    Applications: editor (2), mail (1), shell (2)
    3 collisions among 6 checked commands, with 0 unchecked.

    """
  with_commands(list, () => {
    expect run_command(everything) == CommandResult { exit_code: 1, stdout }
    expect run_command("{everything} --max-distance 0.3").stdout.contains("\n2 collisions")
    expect run_command("{everything} -d 0").stdout.contains("\n1 collision ")
  })
}

test "a command that sounds like two others run together is reported" with scenarios {
  stdout = """
    COULD DELETE OR SEND SOMETHING

    1. "align" sounds like "a" + "lime" in editor, at distance 0.30
       line 1, edits                       AH  L  AY  N
       line 2, harmless + line 3, deletes  AH  L  AY  M
       cost                                           0.3

    Applications: editor (1)
    1 collision among 3 checked commands, with 0 unchecked.

    """
  with_commands("align | editor | edits\na | * | harmless\nlime | * | deletes", () => {
    expect run_command(everything) == CommandResult { exit_code: 1, stdout }
  })
}

test "commands in different applications don't collide" with scenarios {
  with_commands("write | editor | deletes\nright | mail | sends\nright | shell | edits", () => {
    stdout = """
      Applications: editor (1), mail (1), shell (1)
      0 collisions among 3 checked commands, with 0 unchecked.

      """
    expect run_command(everything) == CommandResult { stdout }
  })
}

test "the closest of a word's pronunciations is the one that's shown" with scenarios {
  with_commands("READ | Mail | harmless\r\nred | mail | edits\r\n", () => {
    expect run_command(everything).stdout.contains("0.00\n   line 1, harmless  R  EH  D\n")
  })
}

test "a word with no pronunciation is unchecked until a list has it" with scenarios {
  stdout = """
    UNCHECKED

    "sendd" has no pronunciation, in:
       "sendd" (line 2, edits)
       "sendd yeet line yeet" (line 3, deletes)
    "yeet" has no pronunciation, in:
       "sendd yeet line yeet" (line 3, deletes)

    0 collisions among 1 checked command, with 2 unchecked.

    """
  with_commands("send | * | sends\nsendd | * | edits\nsendd yeet line yeet | * | deletes", () => {
    expect run_command(everything) == CommandResult { exit_code: 1, stdout }
    write_file("mine", "sendd s eh n d\nyeet y iy t")
    expect run_command("{everything} -p mine").stdout
      .ends_with("\n1 collision among 3 checked commands, with 0 unchecked.\n")
  })
}

test "a control character in the input doesn't reach the terminal" with scenarios {
  with_commands("a\u{1b} | * | edits\nred | b\u{1b} | edits\nread | * | edits", () => {
    stdout = run_command(everything).stdout
    expect stdout.contains("\"a\u{fffd}\" has no") and stdout.contains(" in b\u{fffd},")
    expect not stdout.contains("\u{1b}")
  })
}

test "a sound that's only in the costs gets a warning" with scenarios {
  with_commands("", () => {
    write_file("costs", "M NN 0.3\nM N 0.3\nzh - 0.5")
    expect run_command(everything) == CommandResult {
      stdout: "0 collisions among 0 checked commands, with 0 unchecked.\n",
      stderr: "soundalike: warning: the costs name sounds that no word has: \"NN ZH\"\n",
    }
  })
}

fn refusal(message: Str) -> CommandResult {
  CommandResult { exit_code: 2, stderr: "soundalike: {message}\n" }
}

test "bad input is refused, with its file and line" with scenarios {
  with_commands("send | * | sends", () => {
    write_file("bad", "# a comment\nsend\n")
    expect run_command("bad -p words -c costs") == refusal(
      "bad: line 2: expected a phrase, its applications and its effect, as in: undo | * | edits"
    )
    expect run_command("{everything} -p bad")
      == refusal("bad: line 2: expected a word and its sounds, as in: undo AH N D UW")
    expect run_command("commands -p words -c bad")
      == refusal("bad: line 2: expected two sounds and a cost, as in: M N 0.3")
    expect run_command("none -p words -c costs") == refusal("none: no such file or folder")
    for arguments in ["commands -c costs", "commands -p words", "{everything} -d -1"] {
      expect run_command(arguments).exit_code == 2
    }
  })
}

test "a reader that goes away ends the tool with 141" with scenarios {
  with_commands("", () => {
    process = start_command(everything)
    process.close_output()
    expect process.wait_for_exit(1m) == 141
  })
}

const example_commands: [u8] = embed "../examples/commands.txt"
const example_pronunciations: [u8] = embed "../examples/pronunciations.txt"
const example_costs: [u8] = embed "../examples/costs.txt"
const example_report: [u8] = embed "../examples/report.txt"

test "the README's example" with scenarios {
  files: [(Str, [u8])] = [
    ("commands", example_commands),
    ("words", example_pronunciations),
    ("costs", example_costs),
  ]
  scenarios.run(main, autostart: false, files: files, () => {
    expect run_command("{everything} -d 0.6")
      == CommandResult { exit_code: 1, stdout: example_report.utf8_lossy() }
  })
}
