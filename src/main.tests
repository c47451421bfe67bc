// These tests run the real main on a simulated machine.
import file_details
import random { Rng }
import server/scenarios {
  CommandResult, check_all_or_nothing, check_concurrent, read_file, run_command, start_command,
  write_file,
}
import sim
import ./commands { Effect }
import ./model { Entry, Finding, Phone, Place, Prices, Ways }

const pronunciations = """
  ;;; a sample
  align AH0 L AY1 N
  a AH0
  end EH1 N D
  line L AY1 N
  lime L AY1 M
  send S EH1 N D
  write R AY1 T
  right R AY1 T
  read R IY1 D
  read(2) R EH1 D
  red R EH1 D
  """

const everything = "commands -p words -c costs"

// Runs a test on a machine that has the files commands, words and costs, and perhaps known.
fn with_files(
  list: [u8],
  words: [u8] = pronunciations,
  costs: [u8] = "M N 0.3  # nasals\nS - 0.65\n",
  known: Str? = none,
  scene: fn(),
) {
  var files: List<(Str, [u8])> = [("commands", list), ("words", words), ("costs", costs)]
  if known is some(text) { files.push(("known", text)) }
  scenarios.run(main, autostart: false, files: files, scene)
}

test "collisions are printed with their sounds aligned, and the dangerous ones first"
    with scenarios {
  list = """
    right | * | harmless
    write | * | harmless
    line  | editor, shell | harmless
    lime  | shell, editor | edits

    # Mail
    end   | * | harmless
    send  | mail | sends
    """
  stdout = """
    COULD DELETE OR SEND SOMETHING

    1. "end" sounds like "send" in mail, at distance 0.65
       line 7, harmless  -     EH  N  D
       line 8, sends     S     EH  N  D
       cost              0.65

    COULD EDIT SOMETHING

    2. "line" sounds like "lime" in editor and shell, at distance 0.30
       line 3, harmless  L  AY  N
       line 4, edits     L  AY  M
       cost                     0.3

    HARMLESS

    3. "right" sounds like "write" everywhere, at distance 0.00
       line 1, harmless  R  AY  T
       line 2, harmless  R  AY  T

    Applications: editor (2), mail (1), shell (2)
    3 collisions among 6 checked commands, with 0 unchecked.

    """
  with_files(list, () => {
    expect run_command(everything) == CommandResult { exit_code: 1, stdout }
    expect run_command("{everything} --max-distance 0.3").stdout.contains("\n2 collisions")
    expect run_command("{everything} -d 0").stdout.contains("\n1 collision ")
  })
}

test "a command that sounds like two others run together is reported" with scenarios {
  stdout = """
    COULD DELETE OR SEND SOMETHING

    1. "align" sounds like "a" + "lime" in editor, at distance 0.30
       line 1, edits                       AH  L  AY  N
       line 2, harmless + line 3, deletes  AH  L  AY  M
       cost                                           0.3

    Applications: editor (1)
    1 collision among 3 checked commands, with 0 unchecked.

    """
  with_files("align | editor | edits\na | * | harmless\nlime | * | deletes", () => {
    expect run_command(everything) == CommandResult { exit_code: 1, stdout }
  })
}

test "commands in different applications don't collide" with scenarios {
  with_files("write | editor | deletes\nright | mail | sends\nright | shell | edits", () => {
    stdout = """
      Applications: editor (1), mail (1), shell (1)
      0 collisions among 3 checked commands, with 0 unchecked.

      """
    expect run_command(everything) == CommandResult { stdout }
  })
}

test "a command's fourth application counts, with or without a declaration" with scenarios {
  declaration = each("Applications: Mail, chat, editor, terminal, browser", "")
  list = """
    # my commands
    {declaration}
    send | chat, editor, mail, terminal | sends
    sent | terminal | harmless
    """
  stdout = """
    COULD DELETE OR SEND SOMETHING

    1. "send" sounds like "sent" in terminal, at distance 0.30
       line 3, sends     S  EH  N  D
       line 4, harmless  S  EH  N  T
       cost                        0.3

    Applications: chat (1), editor (1), mail (1), terminal (2)
    1 collision among 2 checked commands, with 0 unchecked.

    """
  with_files(list, () => {
    write_file("words", "send S EH1 N D\nsent S EH1 N T\n")
    write_file("costs", "T D 0.3\n")
    expect run_command(everything) == CommandResult { exit_code: 1, stdout }
  })
}

test "the closest of a word's pronunciations is the one that's shown" with scenarios {
  with_files("READ | Mail | harmless\r\nred | mail | edits\r\n", () => {
    expect run_command(everything).stdout.contains("0.00\n   line 1, harmless  R  EH  D\n")
  })
}

test "a word's fifth pronunciation counts, in the same list or a later one" with scenarios {
  four = "sql EH1 S K Y UW1 EH1 L\nsql(2) S K W IY1 L\nsql(3) S K W EH1 L\nsql(4) S IH1 K AH0 L\n"
  rest = "sql(5) S IY1 K W AH0 L\nsequel S IY1 K W AH0 L\n"
  stdout = """
    COULD DELETE OR SEND SOMETHING

    1. "sql" sounds like "sequel" everywhere, at distance 0.00
       line 1, sends     S  IY  K  W  AH  L
       line 2, harmless  S  IY  K  W  AH  L

    1 collision among 2 checked commands, with 0 unchecked.

    """
  with_files("sql | * | sends\nsequel | * | harmless\n", () => {
    write_file("costs", "")
    write_file("words", four + rest)
    expect run_command("{everything} -d 0") == CommandResult { exit_code: 1, stdout }
    write_file("words", four)
    write_file("mine", rest)
    expect run_command("{everything} -p mine -d 0") == CommandResult { exit_code: 1, stdout }
  })
}

test "a word with no pronunciation is unchecked until a list has it" with scenarios {
  stdout = """
    UNCHECKED

    "sendd" has no pronunciation, in:
       "sendd" (line 2, edits)
       "sendd yeet line yeet" (line 3, deletes)
    "yeet" has no pronunciation, in:
       "sendd yeet line yeet" (line 3, deletes)

    0 collisions among 1 checked command, with 2 unchecked.

    """
  with_files("send | * | sends\nsendd | * | edits\nsendd yeet line yeet | * | deletes", () => {
    expect run_command(everything) == CommandResult { exit_code: 1, stdout }
    write_file("mine", "sendd s eh n d\nyeet y iy t")
    expect run_command("{everything} -p mine").stdout
      .ends_with("\n1 collision among 3 checked commands, with 0 unchecked.\n")
  })
}

test "a word matches in any case, however its accents were typed, but not without them"
    with scenarios {
  with_files("RE\u{301}SUME\u{301} | * | edits\nrésumé | * | edits\nresume | * | edits", () => {
    write_file("mine", "Résumé R EH Z AH M EY")
    stdout = run_command("{everything} -p mine").stdout
    expect stdout.contains("\"resume\" has no pronunciation")
    expect stdout.ends_with("\n1 collision among 2 checked commands, with 1 unchecked.\n")
  })
}

test "a control character in the input doesn't reach the terminal" with scenarios {
  with_files("a\u{1b} | * | edits\nred | b\u{1b} | edits\nread | * | edits", () => {
    stdout = run_command(everything).stdout
    expect stdout.contains("\"a\u{fffd}\" has no") and stdout.contains(" in b\u{fffd},")
    expect not stdout.contains("\u{1b}")
  })
}

test "a sound that's only in the costs gets a warning" with scenarios {
  with_files("send | * | sends", () => {
    write_file("costs", "M NG 0.3\nM N 0.3\nzh - 0.5")
    expect run_command(everything) == CommandResult {
      stdout: "0 collisions among 1 checked command, with 0 unchecked.\n",
      stderr: "soundalike: warning: the costs name sounds that no word has: \"NG ZH\"\n",
    }
  })
}

fn refusal(message: Str) -> CommandResult {
  CommandResult { exit_code: 2, stderr: "soundalike: {message}\n" }
}

test "bad input is refused, with its file and line" with scenarios {
  with_files("send | * | sends", () => {
    write_file("bad", "# a comment\nsend\n")
    expect run_command("bad -p words -c costs") == refusal(
      "bad: line 2: expected a phrase, its applications and its effect, as in: undo | * | edits"
    )
    expect run_command("{everything} -p bad")
      == refusal("bad: line 2: expected a word and its sounds, as in: undo AH N D UW")
    expect run_command("commands -p words -c bad")
      == refusal("bad: line 2: expected two sounds and a cost, as in: M N 0.3")
    expect run_command("none -p words -c costs") == refusal("none: no such file or folder")
    for arguments in ["commands -c costs", "commands -p words", "{everything} -d -1"] {
      expect run_command(arguments).exit_code == 2
    }
  })
}

fn unaccepted(file: Str, line_number: Int, sound: Str) -> CommandResult {
  refusal("{file}: line {line_number}: \"{sound}\" isn't an accepted sound (see --help)")
}

test "a mistyped sound in a pronunciation is refused, so its collision isn't lost" with scenarios {
  (sounds, slip) = each(("JHH EH T", "JHH"), ("JH EH T# mine", "T#"), ("1.0 JH EH T", "1.0"))
  with_files("git | * | sends\njet | * | harmless\n", () => {
    write_file("words", "jet JH EH1 T\ngit {sounds}\n")
    write_file("costs", "")
    expect run_command("{everything} -d 0.5") == unaccepted("words", 2, slip)
  })
}

test "a mistyped sound in the costs is refused, so its collision isn't lost" with scenarios {
  with_files("send | mail | sends\nsent | * | harmless\n", () => {
    write_file("words", "send S EH1 N D\nsent S EH1 N T\n")
    write_file("costs", "T DD 0.3\n")
    expect run_command("{everything} -d 0.5") == unaccepted("costs", 1, "DD")
  })
}

// Runs a test on a machine whose sounds are written in IPA.
fn with_ipa(sounds: [u8], scene: fn()) {
  with_files("send | * | sends\nsent | * | harmless\n", () => {
    write_file("words", "send s ɛ n d\nsent s ɛ n t\n")
    write_file("costs", "t d 0.3\n")
    write_file("sounds", sounds)
    scene()
  })
}

test "a list of sounds allows another notation, and is read as the other files are" with scenarios {
  stdout = """
    COULD DELETE OR SEND SOMETHING

    1. "send" sounds like "sent" everywhere, at distance 0.30
       line 1, sends     S  ɛ  N  D
       line 2, harmless  S  ɛ  N  T
       cost                       0.3

    1 collision among 2 checked commands, with 0 unchecked.

    """
  sounds = each(
    "# consonants\ns n d t\nɛ ə  # vowels\n",
    "\u{feff}S\tN\u{a0}D\u{200b}\r\n\r\nT Ɛ1",
    "s n d t ɛ0 ɛ2 s\ns",
  )
  with_ipa(sounds, () => {
    expect run_command("{everything} {each("-s", "--sounds")} sounds")
      == CommandResult { exit_code: 1, stdout }
  })
}

test "the listed sounds are accepted in place of CMUdict's, and not beside them" with scenarios {
  with_ipa("s n d t ɛ ə # m", () => {
    expect run_command(everything) == unaccepted("words", 1, "ɛ")
    write_file("mine", "mend M ɛ n d")
    expect run_command("{everything} -p mine -s sounds") == unaccepted("mine", 1, "M")
    write_file("mine", "n - 0.5\nm n 0.3")
    expect run_command("commands -p words -c mine -s sounds") == unaccepted("mine", 2, "m")

    write_file("mine", "ə - 0.5")
    outcome = run_command("commands -p words -c mine -s sounds")
    expect outcome.exit_code == 1
    expect outcome.stderr == "soundalike: warning: the costs name sounds that no word has: \"ə\"\n"

    write_file("sounds", "# none")
    expect run_command("{everything} -s sounds") == unaccepted("words", 1, "s")
  })
}

test "a bad, missing or second list of sounds is refused" with scenarios {
  with_ipa("s n d t ɛ", () => {
    expect run_command("{everything} -s sounds -s sounds")
      == refusal("--sounds was given twice (see --help)")
    expect run_command("{everything} -s none") == refusal("none: no such file or folder")
    bad_lines: [([u8], Str)] = [
      ("ɛ - t", "- isn't a sound, and only has a meaning in the costs"),
      ("-1", "- isn't a sound, and only has a meaning in the costs"),
      ([0xe9], "the line isn't UTF-8"),
      ("# vowels\rɛ", "lines have to end in LF or CR LF"),
    ]
    for (line, message) in bad_lines {
      write_file("sounds", concat(["s n d t\n", line]))
      expect run_command("{everything} -s sounds") == refusal("sounds: line 2: {message}")
    }
  })
}

test "two listed sounds that differ only in case are refused, and not merged" with scenarios {
  (words, sounds, problem) = each(
    ("sip s I p\nship S I p\n", "s S I p\n", "line 1: the sounds s and S"),
    ("sip s I1 p\nship sh I1 p\n", "s sh p I1\ni0\n", "line 2: the sounds I1 and i0"),
  )
  with_files("sip | * | harmless\nship | * | sends\n", () => {
    write_file("words", words)
    write_file("costs", "")
    write_file("sounds", sounds)
    expect run_command("{everything} -s sounds")
      == refusal("sounds: {problem} differ only in case, so rename one of them")
  })
}

test "a sound may be listed again, and its case doesn't matter in the other files" with scenarios {
  stdout = """
    COULD DELETE OR SEND SOMETHING

    1. "sip" sounds like "ship" everywhere, at distance 0.40
       line 1, harmless  S    IH  P
       line 2, sends     SH   IH  P
       cost              0.4

    1 collision among 2 checked commands, with 0 unchecked.

    """
  with_files("sip | * | harmless\nship | * | sends\n", () => {
    write_file("words", "sip S ih1 p\nship Sh IH0 P\n")
    write_file("costs", "s SH 0.4\n")
    write_file("sounds", "s sh p s  # S is only in this comment\nih ih0 ih1\n")
    expect run_command("{everything} -s sounds") == CommandResult { exit_code: 1, stdout }
  })
}

fn undeclared(line_number: Int, name: Str) -> CommandResult {
  refusal("commands: line {line_number}: \"{name}\" isn't a declared application")
}

const not_an_application = "everywhere isn't an application: a command has * for all of them"

test "a mistyped application is refused, if the applications are declared" with scenarios {
  with_files("applications: mail, chat\nsend | mail | sends\nsent | mial | harmless\n", () => {
    write_file("words", "send S EH1 N D\nsent S EH1 N T\n")
    write_file("costs", "T D 0.3\n")
    expect run_command(everything) == undeclared(3, "mial")
  })
}

test "everywhere isn't taken for one more application" with scenarios {
  with_files("send | mail | sends\nsent | everywhere | harmless\n", () => {
    write_file("words", "send S EH1 N D\nsent S EH1 N T\n")
    write_file("costs", "T D 0.3\n")
    expect run_command(everything) == refusal("commands: line 2: {not_an_application}")
  })
}

fn no_commands() -> CommandResult { refusal("commands: there are no commands") }

test "a file with no commands isn't all clear" with scenarios {
  with_files(
    each("# nothing yet\n", "", " \n\n", "applications: mail\n# send | mail | sends"),
    () => { expect run_command(everything) == no_commands() },
  )
}

test "a file whose commands are all unchecked is still reported" with scenarios {
  stdout = """
    UNCHECKED

    "yeet" has no pronunciation, in:
       "yeet" (line 1, deletes)

    0 collisions among 0 checked commands, with 1 unchecked.

    """
  with_files("yeet | * | deletes", () => {
    expect run_command(everything) == CommandResult { exit_code: 1, stdout }
  })
}

test "a list in Latin-1 is refused, so its pronunciations aren't lost" with scenarios {
  with_files("café | * | sends\ncopy | * | harmless", () => {
    write_file("more", "café K AE F EY\ncopy K AA P IY")
    write_file("mine", concat(["caf", [0xe9], " K AA P IY"]))
    expect run_command("{everything} -p more -p mine")
      == refusal("mine: line 1: the line isn't UTF-8")
  })
}

test "a byte-order mark between two joined lists doesn't hide a collision" with scenarios {
  with_files("lime | * | deletes\nred | * | harmless", () => {
    write_file("words", "{pronunciations}\n\u{feff}lime R EH D")
    expect run_command(everything).stdout.contains("\"red\" everywhere, at distance 0.00")
  })
}

test "a zero-width space in an application's name doesn't hide a collision" with scenarios {
  with_files("write | mail\u{200b} | sends\nright | mail | harmless", () => {
    expect run_command(everything).stdout.contains("\"right\" in mail, at distance 0.00")
  })
}

test "commands whose lines end in CR alone aren't taken for one long comment" with scenarios {
  with_files("# mine\rwrite | * | sends\rright | * | harmless\r", () => {
    expect run_command(everything) == refusal("commands: line 1: lines have to end in LF or CR LF")
  })
}

// Unicode's other line breaks: CR, vertical tab, form feed, next line, and the two separators.
const odd_breaks = ['\r', '\u{b}', '\u{c}', '\u{85}', '\u{2028}', '\u{2029}']

test "in every file, a line break other than LF or CR LF is refused unless it hides nothing"
    with scenarios {
  (file, line) =
    each(("commands", "lime | * | sends"), ("words", "lime L AY M"), ("costs", "M N 0.3"))
  odd = each(odd_breaks)
  with_files("lime | * | sends", () => {
    write_file(file, "{line}\n")
    expected = run_command(everything)
    expect expected.exit_code == 0
    write_file(file, "{odd}\n{odd}{line}{odd}\r\n")
    expect run_command(everything) == expected

    for earlier in [line, "# mine", ";;; mine"] {
      write_file(file, "\n{earlier}{odd}{line}\n")
      expect run_command(everything) == refusal("{file}: line 2: lines have to end in LF or CR LF")
    }
  })
}

test "a second file of costs doesn't silently replace the first" with scenarios {
  with_files("line | * | deletes\nlime | * | harmless", () => {
    write_file("mine", "T D 0.3")
    expect run_command("{everything} -c mine -d 0.5")
      == refusal("--costs was given twice (see --help)")
  })
}

test "a reader that goes away ends the tool with 141" with scenarios {
  with_files("send | * | sends", () => {
    process = start_command(everything)
    process.close_output()
    expect process.wait_for_exit(1m) == 141
  })
}

const small_set = """
  send | mail, chat | sends
  end | * | harmless
  align | editor | edits
  a | editor | edits
  line | editor | harmless

  """

const with_known = "{everything} -d 0.6 -k known"

// Runs a test on a machine where `small_set` has three collisions: send with end at 0.60, align
// with a + line at 0, and align with line at 0.40.
fn with_judgments(list: Str, judged: Str?, scene: fn()) {
  words = "{pronunciations}\nup AH1 P\nupup AH1 P AH1 P\n"
  with_files(list, words, "S - 0.6\nAH - 0.4\n", judged, scene)
}

test "judged collisions are hidden, and a line that no command fits gets a warning" with scenarios {
  judged = """
    # judged in May
    END | Send | * | deletes | 0.5  # fine
    align | line | a | editor | edits | 0
    align | line | editor | edits | 0.40
    undo | end | * | edits | 0.90

    """
  stdout = """
    COULD EDIT SOMETHING

    1. "align" sounds like "a" + "line" in editor, at distance 0.00
       line 3, edits                     AH  L  AY  N
       line 4, edits + line 5, harmless  AH  L  AY  N

    UNCHECKED

    "kubectl" has no pronunciation, in:
       "kubectl" (line 6, sends)

    Applications: chat (1), editor (3), mail (1), terminal (1)
    Known and not shown: 2
    1 collision among 5 checked commands, with 1 unchecked.

    """
  stderr = "soundalike: warning: known: line 5: no command has this phrase: undo\n"
  with_judgments("{small_set}kubectl | terminal | sends\n", judged, () => {
    expect run_command(with_known) == CommandResult { exit_code: 1, stdout, stderr }
  })
}

test "a collision that's wider, more damaging or closer than it was judged is marked"
    with scenarios {
  judged = """
    send | end | mail | sends | 0.60
    send | end | chat | sends | 0.60
    align | a | line | editor | harmless | 0.00
    align | line | editor | edits | 0.41

    """
  stdout = """
    COULD DELETE OR SEND SOMETHING

    1. "send" sounds like "end" in chat and mail, at distance 0.60
       line 1, sends     S    EH  N  D
       line 2, harmless  -    EH  N  D
       cost              0.6
       worse than when it was judged

    COULD EDIT SOMETHING

    2. "align" sounds like "a" + "line" in editor, at distance 0.00
       line 3, edits                     AH  L  AY  N
       line 4, edits + line 5, harmless  AH  L  AY  N
       worse than when it was judged

    3. "align" sounds like "line" in editor, at distance 0.40
       line 3, edits     AH   L  AY  N
       line 5, harmless  -    L  AY  N
       cost              0.4
       worse than when it was judged

    Applications: chat (1), editor (3), mail (1)
    Known and not shown: 0
    3 collisions among 5 checked commands, with 0 unchecked.

    """
  with_judgments(small_set, judged, () => {
    expect run_command(with_known) == CommandResult { exit_code: 1, stdout }
  })
}

const declared_set = """
  applications: editor, mail
  right | * | harmless
  write | * | edits
  upup | mail | deletes
  up | * | harmless

  """

test "naming every declared application doesn't cover everywhere" with scenarios {
  stdout = """
    COULD DELETE OR SEND SOMETHING

    1. "upup" sounds like "up" + "up" in mail, at distance 0.00
       line 4, deletes                      AH  P  AH  P
       line 5, harmless + line 5, harmless  AH  P  AH  P

    COULD EDIT SOMETHING

    2. "right" sounds like "write" everywhere, at distance 0.00
       line 2, harmless  R  AY  T
       line 3, edits     R  AY  T
       worse than when it was judged

    Applications: mail (1)
    Known and not shown: 0
    2 collisions among 4 checked commands, with 0 unchecked.

    """
  with_judgments(declared_set, "right | write | editor, mail | edits | 0.00", () => {
    expect run_command(with_known) == CommandResult { exit_code: 1, stdout }
  })
}

test "all is clear once every collision is hidden, and only those within -d are counted"
    with scenarios {
  judged = "end | send | * | deletes | 0\nundo | end | * | edits | 0"
  with_judgments("send | * | deletes\nend | * | harmless", judged, () => {
    last = "0 collisions among 2 checked commands, with 0 unchecked.\n"
    stderr = "soundalike: warning: known: line 2: no command has this phrase: undo\n"
    expect run_command(with_known)
      == CommandResult { stdout: "Known and not shown: 1\n{last}", stderr }
    expect run_command("{everything} -d 0.59 --known known")
      == CommandResult { stdout: "Known and not shown: 0\n{last}", stderr }
  })
}

test "a judgment doesn't hide an unchecked word, whose command still has its phrase"
    with scenarios {
  with_judgments("yeet | * | sends\nend | * | harmless", "yeet | end | * | sends | 0", () => {
    outcome = run_command(with_known)
    expect outcome.exit_code == 1 and outcome.stderr == ""
    expect outcome.stdout.starts_with("UNCHECKED\n\n\"yeet\" has no pronunciation")
  })
}

test "a bad, missing or second known file is refused" with scenarios {
  list = "applications: editor, mail, chat\n{small_set}"
  with_judgments(list, "send | end | chat, mial | sends | 0.60\n", () => {
    expect run_command(with_known)
      == refusal("known: line 1: \"mial\" isn't a declared application")
    write_file("known", "# mine\nsend | end | * | sends | near")
    expect run_command(with_known)
      == refusal("known: line 2: a distance is a number from 0 up, with at most two decimal places")
    expect run_command("{everything} -k none") == refusal("none: no such file or folder")
    expect run_command("{with_known} -k known") == refusal("--known was given twice (see --help)")
  })
}

const send_line = "send | end | chat, mail | sends | 0.60\n"

const align_lines =
  "align | a | line | editor | edits | 0.00\nalign | line | editor | edits | 0.40\n"

test "what's remembered is added to a new file, shown, and hidden from then on" with scenarios {
  one_left = """
    COULD DELETE OR SEND SOMETHING

    1. "send" sounds like "end" in chat and mail, at distance 0.60
       line 1, sends     S    EH  N  D
       line 2, harmless  -    EH  N  D
       cost              0.6

    Applications: chat (1), editor (3), mail (1)
    Known and not shown: 2
    1 collision among 5 checked commands, with 0 unchecked.

    """
  none_left = """
    Applications: chat (1), editor (3), mail (1)
    Known and not shown: 3
    0 collisions among 5 checked commands, with 0 unchecked.

    """
  with_judgments(small_set, none, () => {
    expect run_command("{with_known} -r minor")
      == CommandResult { exit_code: 1, stdout: one_left, stderr: align_lines }
    expect run_command("{with_known} -r 1")
      == CommandResult { stdout: none_left, stderr: send_line }
    expect run_command("{with_known} -r 1") == refusal("--remember: the report has no collision 1")
    expect run_command("{with_known} --remember minor") == CommandResult { stdout: none_left }
    expect run_command(with_known) == CommandResult { stdout: none_left }
    expect read_file("known") == align_lines + send_line
  })
}

test "a worse collision's line is rewritten, and shown in the report's order" with scenarios {
  earlier = "right | write | editor, mail | edits | 0.00"
  added = "upup | up | up | mail | deletes | 0.00\n"
  updated = "right | write | * | edits | 0.00\n"
  stderr = "{added}updated line 1: {updated}"
  stdout = """
    Applications: mail (1)
    Known and not shown: 2
    0 collisions among 4 checked commands, with 0 unchecked.

    """
  with_judgments(declared_set, earlier, () => {
    expect run_command("{with_known} -r 1-2,2") == CommandResult { stdout, stderr }
    expect read_file("known") == updated + added
  })
}

const judged_in_may = "# judged in May\nEND | Send | mail | sends | 0.7  # mail asks first\n"
const judged_again = "# judged in May\nsend | end | chat, mail | sends | 0.60  # mail asks first\n"

test "a rewritten line keeps its comment, and is shown without it" with scenarios {
  stdout = """
    COULD EDIT SOMETHING

    1. "align" sounds like "a" + "line" in editor, at distance 0.00
       line 3, edits                     AH  L  AY  N
       line 4, edits + line 5, harmless  AH  L  AY  N

    2. "align" sounds like "line" in editor, at distance 0.40
       line 3, edits     AH   L  AY  N
       line 5, harmless  -    L  AY  N
       cost              0.4

    Applications: chat (1), editor (3), mail (1)
    Known and not shown: 1
    2 collisions among 5 checked commands, with 0 unchecked.

    """
  with_judgments(small_set, judged_in_may, () => {
    expect run_command("{with_known} -r 1")
      == CommandResult { exit_code: 1, stdout, stderr: "updated line 2: {send_line}" }
    expect run_command(with_known) == CommandResult { exit_code: 1, stdout }
    expect read_file("known") == judged_again
  })
}

test "one run rewrites and appends, and leaves a worse collision that isn't chosen" with scenarios {
  start = "send | end | chat, mail | sends | 0.70\n\n  "
  added = "align | a | line | editor | edits | 0.00\n"
  updated = "align | line | editor | edits | 0.40"
  stdout = """
    COULD DELETE OR SEND SOMETHING

    1. "send" sounds like "end" in chat and mail, at distance 0.60
       line 1, sends     S    EH  N  D
       line 2, harmless  -    EH  N  D
       cost              0.6
       worse than when it was judged

    Applications: chat (1), editor (3), mail (1)
    Known and not shown: 2
    1 collision among 5 checked commands, with 0 unchecked.

    """
  with_judgments(small_set, "{start}align | line | editor | harmless | 0.40 # rare", () => {
    expect run_command("{with_known} -r minor")
      == CommandResult { exit_code: 1, stdout, stderr: "{added}updated line 3: {updated}\n" }
    expect run_command("{with_known} -r 1-2")
      == refusal("--remember: the report has no collision 2")
    expect run_command(with_known) == CommandResult { exit_code: 1, stdout }
    expect read_file("known") == "{start}{updated} # rare\n{added}"
  })
}

test "the last matching line is the one that's rewritten, and it keeps its CR LF" with scenarios {
  first = "send | end | mail | sends | 0.90\r\n"
  earlier = first
    + "align | a | line | editor | edits | 0.3\t# a | b\r\n"
    + "end | send | chat, mail | sends | 0.80 # again\r\n"
  stderr = "updated line 3: {send_line}updated line 2: {align_lines}"
  stdout = """
    Applications: chat (1), editor (3), mail (1)
    Known and not shown: 3
    0 collisions among 5 checked commands, with 0 unchecked.

    """
  with_judgments(small_set, earlier, () => {
    expect run_command("{with_known} -r 1-3") == CommandResult { stdout, stderr }
    expect run_command(with_known) == CommandResult { stdout }
    expect read_file("known")
      == first
        + "align | a | line | editor | edits | 0.00\t# a | b\r\n"
        + "send | end | chat, mail | sends | 0.60 # again\r\n"
        + "align | line | editor | edits | 0.40\n"
  })
}

test "remembering a phrase in one application doesn't undo its judgment in another" with scenarios {
  in_mail = "send | end | mail | sends | 0.60  # asks first\n"
  (earlier, list) = each<(Text, Text)>((in_mail, "1"), (in_mail.replace("0.60", "0.7"), "1-2"))
  with_judgments("send | chat | sends\nsend | mail | sends\nend | * | harmless", earlier, () => {
    expect run_command("{with_known} -r {list}").exit_code == 0
    expect run_command(with_known).exit_code == 0
    expect read_file("known") == "{in_mail}send | end | chat | sends | 0.60\n"
  })
}

const one_hidden = """
  Applications: chat (1), mail (1)
  Known and not shown: 1
  0 collisions among 2 checked commands, with 0 unchecked.

  """

test "a line that says sends doesn't hide a new deletion, until -r rewrites it" with scenarios {
  judged = "send | end | chat, mail | sends | 0.60  # mail asks first\n"
  stdout = """
    COULD DELETE OR SEND SOMETHING

    1. "send" sounds like "end" in chat and mail, at distance 0.60
       line 1, sends    S    EH  N  D
       line 2, deletes  -    EH  N  D
       cost             0.6
       worse than when it was judged

    Applications: chat (1), mail (1)
    Known and not shown: 0
    1 collision among 2 checked commands, with 0 unchecked.

    """
  stderr = "updated line 1: send | end | chat, mail | deletes | 0.60\n"
  with_judgments("send | mail, chat | sends\nend | * | deletes\n", judged, () => {
    expect run_command(with_known) == CommandResult { exit_code: 1, stdout }
    expect run_command("{with_known} -r 1") == CommandResult { stdout: one_hidden, stderr }
    expect read_file("known") == "send | end | chat, mail | deletes | 0.60  # mail asks first\n"
  })
}

test "remembering a harmless phrase doesn't hide the same phrase where it deletes" with scenarios {
  list = "send | mail, chat | sends\nend | * | harmless\nend | mail | deletes\n"
  stdout = """
    COULD DELETE OR SEND SOMETHING

    1. "end" sounds like "end" in mail, at distance 0.00
       line 2, harmless  EH  N  D
       line 3, deletes   EH  N  D

    2. "send" sounds like "end" in mail, at distance 0.60
       line 1, sends    S    EH  N  D
       line 3, deletes  -    EH  N  D
       cost             0.6
       worse than when it was judged

    Applications: chat (1), mail (2)
    Known and not shown: 1
    2 collisions among 3 checked commands, with 0 unchecked.

    """
  with_judgments(list, none, () => {
    expect run_command("{with_known} -r 2")
      == CommandResult { exit_code: 1, stdout, stderr: send_line }
  })
}

test "a line that says deletes stays when its collision is closer, but only sends" with scenarios {
  judged = "send | end | chat, mail | deletes | 0.70\n"
  with_judgments("send | mail, chat | sends\nend | * | harmless\n", judged, () => {
    expect run_command("{with_known} -r 1")
      == CommandResult { stdout: one_hidden, stderr: send_line }
    expect read_file("known") == judged + send_line

    write_file("commands", "send | mail, chat | sends\nend | * | deletes\n")
    write_file("costs", "S - 0.7\n")
    expect run_command("{everything} -k known") == CommandResult { stdout: one_hidden }
  })
}

test "a missing file is created even if there's nothing minor to remember" with scenarios {
  with_judgments("send | * | sends\nend | * | harmless", none, () => {
    outcome = run_command("{with_known} -r minor")
    expect read_file("known") == ""
    expect outcome.exit_code == 1 and outcome == run_command(with_known)
  })
}

test "two collisions that make the same line add it once, with deletes before sends"
    with scenarios {
  with_judgments(
    "send | * | sends\nend | mail | deletes\nsend | chat | sends\nend | mail | deletes",
    none,
    () => {
      expect run_command("{with_known} -r 1-4").exit_code == 0
      expect read_file("known") == """
        send | send | chat | sends | 0.00
        end | end | mail | deletes | 0.00
        send | end | mail | deletes | 0.60

        """
    },
  )
}

test "a name with a # or a control character is hidden once it's remembered" with scenarios {
  with_judgments("c#\u{1b} |#general,mail | sends\nend | * | harmless", none, () => {
    write_file("mine", "c#\u{1b} S EH N D")
    expect run_command("{with_known} -p mine -r 1").stderr
      == "c#\u{fffd} | end |#general, mail | sends | 0.60\n"
    expect run_command("{with_known} -p mine").exit_code == 0
  })
}

test "after bad input, there's no report and the known file is as it was" with scenarios {
  judged = each<Str?>(none, "# mine", judged_in_may)
  malformed = "expected numbers, ranges or minor, with commas between them, as in: 2,4-6,minor"
  with_judgments(small_set, judged, () => {
    refused = [
      ("{everything} -r 1", "--remember needs --known (see --help)"),
      ("{with_known} -r 1 -r 2", "--remember was given twice (see --help)"),
      ("{with_known} -r 1,", "--remember: {malformed}"),
      ("{with_known} -r 1,3-2", "--remember: the range 3-2 is backward"),
      ("{with_known} -r 1-4", "--remember: the report has no collision 4"),
      ("{with_known} -r 1 -p none", "none: no such file or folder"),
    ]
    for (arguments, message) in refused {
      expect run_command(arguments) == refusal(message)
      expect read_file("known") == judged
    }

    write_file("known", "send | end | * | sends | near")
    expect run_command("{with_known} -r 1")
      == refusal("known: line 1: a distance is a number from 0 up, with at most two decimal places")
    expect read_file("known") == "send | end | * | sends | near"
  })
}

test "judgments aren't added to another input that's still empty" with scenarios {
  with_judgments(small_set, "", () => {
    expect run_command(
      "commands -p words -k known -r minor {each("-c known", "-c costs -p ./known")}"
    ) == refusal("known: the known file can't also be another input")
    expect read_file("known") == ""
  })
}

test "a known file that can't be written exits with 3, and there's no report" with scenarios {
  judged = each<Str>("# mine", judged_in_may)
  with_judgments(small_set, judged, () => {
    expect run_command("{everything} -k nowhere/known -r 1") == CommandResult {
      exit_code: 3,
      stderr: "soundalike: nowhere/known: can't be written: no such file or folder\n",
    }

    scenarios.set_disk_fault(:full)
    outcome = run_command("{with_known} -r 1")
    expect outcome.exit_code == 3 and outcome.stdout == "" and not warns_of_lines(outcome)
    expect read_file("known") == judged
  })
}

test "if the disk stops syncing, a change is left only where the message says so" with scenarios {
  (before, after) = each<(Str?, Text)>(
    (none, send_line),
    ("# mine", "# mine\n{send_line}"),
    (judged_in_may, judged_again),
  )
  (good_syncs, exit_code, is_changed, is_warned) =
    each((0, 3, false, false), (1, 3, true, true), (2, 1, true, false), (3, 1, true, false))
  with_judgments(small_set, before, () => {
    scenarios.set_disk_fault(:error_after(good_syncs), optional: true)
    outcome = run_command("{with_known} -r 1")
    expect outcome.exit_code == exit_code and outcome.stdout.is_empty() == (exit_code == 3)
    expect warns_of_lines(outcome) == is_warned
    if is_changed {
      expect read_file("known") == after
    } else {
      expect read_file("known") == before
    }
  })
}

test "whichever step of a save fails, a change is left only where the message says so"
    with scenarios {
  with_judgments(small_set, judged_in_may, () => {
    fail_change(each(0..10))
    outcome = run_command("{with_known} -r 1")
    if outcome.exit_code == 3 {
      expect outcome.stdout == ""
      expect read_file("known")
        == if warns_of_lines(outcome) { judged_again } else { judged_in_may }
    } else {
      expect outcome.exit_code == 1 and read_file("known") == judged_again
    }
  })
}

// A run with -r makes fewer than this, even if its save fails.
const file_operation_limit = 50

// Runs -r with this list, and holds it up before each of its file operations in turn while
// `meanwhile` runs. If it ends before that operation, `meanwhile` runs afterward.
fn remember_beside<T>(list: Str, meanwhile: concurrent fn() -> T) -> (CommandResult, T) {
  held_up_at = each(1..=file_operation_limit)
  (outcome, other) = sim.pause_at_file_operation(
    held_up_at,
    200ms,
    () => run_command("{with_known} -r {list}"),
    _ => meanwhile(),
  )

  if held_up_at == file_operation_limit { expect other is none }
  (outcome, other else meanwhile())
}

fn add_note(path: Str) { write_file(path, "{read_file(path) else ""}# note\n") }

fn link_known_to_real() {
  scenarios.main_host().run_function(() => {
    file_details.make_symlink("real", "known") catch e { panic("{e}") }
  })
}

fn is_still_linked() -> Bool {
  scenarios.main_host().run_function(() => {
    (file_details.link_target("known") catch _ { return false }) == "real".bytes
  })
}

fn warns_of_lines(outcome: CommandResult) -> Bool {
  outcome.stderr.contains("it may have the new lines")
}

test "a save that fails late doesn't erase what another run has saved since" with scenarios {
  with_judgments(small_set, "# x\n", () => {
    scenarios.set_disk_fault(:error_after(1), optional: true)
    (_, other) = remember_beside("1", () => {
      scenarios.set_disk_fault(:ok)
      run_command("{with_known} -r minor")
    })

    expect other.stderr == align_lines
    expect read_file("known") is some(file) and file.contains(align_lines)
  })
}

test "a save that fails late doesn't remove a link to a file that wasn't there yet" with scenarios {
  with_judgments(small_set, none, () => {
    link_known_to_real()
    scenarios.set_disk_fault(:error_after(1))
    outcome = run_command("{with_known} -r 1")
    expect outcome.exit_code == 3 and outcome.stdout == ""
    expect is_still_linked()
    expect read_file("real") is none or warns_of_lines(outcome)
  })
}

test "a save that fails late says that its line may be there, even if an editor added another"
    with scenarios {
  with_judgments(small_set, "# x\n", () => {
    scenarios.set_disk_fault(:error_after(1))
    (outcome, _) = remember_beside("1", () => add_note("known"))
    expect outcome.exit_code == 3 and outcome.stdout == ""
    expect read_file("known") == "# x\n# note\n" or warns_of_lines(outcome)
  })
}

// Runs a test on each kind of known file, and passes it the name of the file that has the lines.
fn with_each_known_file(scene: fn(Str)) {
  with_judgments(small_set, none, () => {
    path = each("known", "real")
    if path == "real" { link_known_to_real() }
    if each<Str?>(none, "# x\n", judged_in_may) is some(text) { write_file(path, text) }
    scene(path)
    expect path == "known" or is_still_linked()
  })
}

// Whatever else happens, a run must leave its user with a true idea of whether `lines` were saved.
fn expect_truth_about(lines: Str, outcome: CommandResult, path: Str) {
  file = read_file(path) else ""
  if outcome.exit_code == 0 or outcome.exit_code == 1 {
    expect lines.lines().all(line => file.contains(line))
  } else {
    expect outcome.exit_code == 3 and outcome.stdout == ""
    expect warns_of_lines(outcome) or not lines.lines().any(line => file.contains(line))
  }
}

// A save makes fewer changes to the disk than this, even if an editor makes it start again.
const change_limit = 12

fn fail_change(step: Int) {
  scenarios.main_host().edit_disk(disk => { disk.failing_changes = [step] })
}

test "wherever a save fails and another run cuts in, both tell the truth, and a link stays"
    with scenarios {
  set_time_limit(120s)
  with_each_known_file(path => {
    fail_change(each(0..=change_limit))
    (outcome, process) = remember_beside("1", () => {
      started = start_command("{with_known} -r minor")
      _ = started.wait_for_exit(100ms)  // It may have to wait until the first run goes on.
      started
    })

    exit_code = process.wait_for_exit(1m) else panic("the second run got its turn")
    other = CommandResult { exit_code, stdout: process.stdout(), stderr: process.stderr() }
    expect_truth_about(send_line, outcome, path)
    expect_truth_about(align_lines, other, path)
  })
}

test "wherever a save fails and an editor cuts in, the run tells the truth, and a link stays"
    with scenarios {
  set_time_limit(120s)
  with_each_known_file(path => {
    step = each(0..=change_limit)
    fail_change(step)
    (outcome, _) = remember_beside("1", () => add_note(path))
    if step == change_limit { expect outcome.exit_code == 1 }
    expect_truth_about(send_line, outcome, path)
  })
}

test "a run tells the truth about its save, even if the disk dies and nothing can be read back"
    with scenarios {
  with_each_known_file(path => {
    failing_calls = [each(0..=file_operation_limit)] + List.filled(file_operation_limit, 0)
    scenarios.main_host().edit_disk(disk => { disk.failing_calls = failing_calls })
    outcome = run_command("{with_known} -r 1")
    scenarios.main_host().edit_disk(disk => { disk.failing_calls = [] })

    if outcome.exit_code == 2 {  // An input couldn't be read.
      expect outcome.stdout == "" and not (read_file(path) else "").contains(send_line.trim())
    } else {
      expect_truth_about(send_line, outcome, path)
    }
  })
}

test "a failed save that had nothing to add doesn't warn of new lines" with scenarios {
  with_judgments(small_set, align_lines, () => {
    scenarios.set_disk_fault(:error)
    (outcome, _) = remember_beside("minor", () => add_note("known"))
    expect outcome.exit_code == 3 and outcome.stdout == "" and not warns_of_lines(outcome)
  })
}

const outdated_align = "align | a | line | editor | edits | 0.3  # mine"

test "whatever fails, the known file has all of the new lines or none" with scenarios {
  set_time_limit(120s)
  with_judgments(
    "align | * | edits\na | * | edits\nline | * | harmless",
    each<Str?>(none, "# mine", outdated_align),
    () => { check_all_or_nothing("{with_known} -r minor") },
  )
}

test "two runs that remember at once keep each other's judgments, and repeat none" with scenarios {
  set_time_limit(120s)
  with_judgments(small_set, each<Str?>(none, "# mine", outdated_align), () => {
    check_concurrent(
      "{with_known} -r minor",
      "{everything} -d {each("0", "0.6")} -k known -r minor",
    )
  })
}

test "two runs that remember different collisions at once keep each other's judgments"
    with scenarios {
  set_time_limit(120s)
  with_judgments(small_set, "# mine", () => {
    simulate(only: [], () => {
      processes = ["1", "minor"].map(list => start_command("{with_known} -r {list}"))
      for process in processes { expect process.wait_for_exit(1m) is 0 | 1 }
    })

    expect read_file("known") is some(file)
      and ["# mine\n{send_line}{align_lines}", "# mine\n{align_lines}{send_line}"].has(file)
  })
}

const example_commands: [u8] = embed "../examples/commands.txt"
const example_pronunciations: [u8] = embed "../examples/pronunciations.txt"
const example_costs: [u8] = embed "../examples/costs.txt"
const example_report: [u8] = embed "../examples/report.txt"

test "the README's first example prints the report that it shows" with scenarios {
  with_files(example_commands, example_pronunciations, example_costs, () => {
    expect run_command("{everything} -d 0.6")
      == CommandResult { exit_code: 1, stdout: example_report.utf8_lossy() }
  })
}

// A drawn set of input files. Word n is spelled "wn", and those from `words.size` on aren't listed.
// The commands have a line each, after a declaration if `declared` isn't empty.
data World {
  words: List<Ways>,
  lines: List<Line>,
  prices: Prices,
  limit: Int,
  declared: List<Text> = [],
  judged: List<Judged>? = none,  // the known file's lines, if there's one
}

data Line { phrase: List<Size>, place: Place, effect: Effect }

// A line of the known file. Its applications are none for "*".
data Judged {
  phrases: List<Text>,
  applications: List<model.Application>?,
  effect: Effect,
  hundredths: Int,
}

fn draw_world(edit rng: Rng) -> World {
  words =
    List.filled_by(7, _ => Ways(List.filled_by(1 + rng.below(2), _ => model.draw_way(edit rng))))
  unlisted_count = rng.below(4)
  lines = List.filled_by(rng.below(9), _ => Line {
    phrase: List.filled_by(1 + rng.below(3), _ => Size(rng.below(words.size + unlisted_count))),
    place: Place.all[rng.below(Place.all.size)],
    effect: if rng.below(2) == 0 { :harmless } else { Effect.all[rng.below(Effect.all.size)] },
  })

  World { words, lines, prices: model.draw_prices(edit rng), limit: rng.below(151) }
}

fn Line.spelling(self) -> Text { @phrase.map(word => "w{word}").join(" ") }

fn World.commands_file(self) -> Text {
  declaration = if @declared.is_empty() { "" } else { "applications: {@declared.join(", ")}\n" }
  declaration
    + @lines.map(line => "{line.spelling()} | {line.place.written} | {line.effect.name}\n").join("")
}

fn World.line_number(self, at: Int) -> Int {
  if @declared.is_empty() { at + 1 } else { at + 2 }
}

fn World.words_file(self) -> Text {
  var file = "unused M N T\n"  // With this, no sound in the costs gets a warning.
  for number, ways in @words {
    for way in ways {
      file.add("W{number} {way.map(phone => phone.name).join(" ")}\n")
    }
  }

  file
}

fn World.is_checked(self, at: Int) -> Bool { @lines[at].phrase.all(word => word < @words.size) }

fn World.words_of(self, positions: [Int]) -> List<Ways> {
  positions.flat_map(at => @lines[at].phrase.map(word => @words[word]))
}

fn World.findings(self) -> List<Finding> {
  checked = List.filled_by(@lines.size, at => at).filter(at => @is_checked(at))
  entries = checked.map(at => {
    Entry { words: @words_of([at]), place: @lines[at].place, effect: @lines[at].effect }
  })

  model.findings(entries, @prices)
    .filter(finding => finding.hundredths <= @limit)
    .map(finding => Finding { ..finding, positions: finding.positions.map(at => checked[at]) })
}

fn World.label(self, at: Int) -> Text { "line {@line_number(at)}, {@lines[at].effect.name}" }

fn World.phrases_of(self, finding: Finding) -> List<Text> {
  finding.positions.map(at => @lines[at].spelling())
}

// Returns none for everywhere.
fn World.applications_of(self, finding: Finding) -> List<model.Application>? {
  involved = finding.positions.map(at => @lines[at])
  if involved.all(line => line.place == :anywhere) { return none }
  model.Application.all.filter(one => involved.all(line => line.place.applications.has(one)))
}

fn World.title(self, finding: Finding) -> Text {
  phrases = @phrases_of(finding).map(phrase => "\"{phrase}\"")
  place = if @applications_of(finding) is some(common) {
    "in {common.map(one => one.name).join(" and ")}"
  } else {
    "everywhere"
  }

  "{phrases[0]} sounds like {phrases[1..].join(" + ")} {place}, at distance {model.decimal(finding.hundredths)}"
}

fn Judged.line(self) -> Text {
  applications = @applications.map(listed => listed.map(one => one.name).join(", ")) else "*"
  "{@phrases.join(" | ")} | {applications} | {@effect.name} | {model.decimal(@hundredths)}\n"
}

fn World.known_file(self) -> Text { (@judged else []).map(judged => judged.line()).join("") }

fn World.lines_matching(self, finding: Finding) -> List<Judged> {
  phrases = @phrases_of(finding)
  (@judged else []).filter(judged => {
    judged.phrases == phrases or (phrases.size == 2 and judged.phrases == phrases.reversed())
  })
}

// None stands for "*".
fn names_all(named: List<model.Application>?, needed: List<model.Application>?) -> Bool {
  match (named, needed) {
    (none, _) => true
    (some(_), none) => false
    (some(listed), some(common)) => common.all(one => listed.has(one))
  }
}

// Whether a line that says `judged` agrees to a command that has this effect.
table allows(judged: Effect, effect: Effect) -> Bool {
  :deletes  | _                             => true
  :sends    | :sends or :edits or :harmless => true
  :edits    | :edits or :harmless           => true
  :harmless | :harmless                     => true
  _         | _                             => false
}

fn World.hides(self, finding: Finding) -> Bool {
  @lines_matching(finding).any(judged => {
    is_named = names_all(judged.applications, @applications_of(finding))
    is_allowed = finding.positions.all(at => allows(judged.effect, @lines[at].effect))
    is_named and is_allowed and finding.hundredths >= judged.hundredths
  })
}

fn World.warnings(self) -> Text {
  in_use = @lines.map(line => line.spelling())
  var warnings = ""
  for at, judged in @judged else [] {
    phrase = judged.phrases.first_where(one => not in_use.has(one)) else continue
    warnings.add(
      "soundalike: warning: known: line {at + 1}: no command has this phrase: {phrase}\n"
    )
  }

  warnings
}

// The line that -r should write.
fn World.judgment_of(self, finding: Finding) -> Judged {
  effects = finding.positions.map(at => @lines[at].effect)
  in_order: List<Effect> = [:deletes, :sends, :edits, :harmless]
  Judged {
    phrases: @phrases_of(finding),
    applications: @applications_of(finding),
    effect: in_order.filter(effect => effects.has(effect))[0],
    hundredths: finding.hundredths,
  }
}

// Lines drawn from nothing would hardly ever match. So each begins as a collision's own, even one
// that's beyond the limit, and then any of its parts may be changed.
fn World.draw_judged(self, edit rng: Rng) -> List<Judged> {
  near = World { ..self, limit: @limit + 20 }.findings()
  var drawn = List<Judged>()
  for finding in near.flat_map(finding => List.filled(rng.below(3), finding)) {
    var judged = @judgment_of(finding)
    if rng.below(3) == 0 { rng.shuffle(edit judged.phrases) }
    if rng.below(8) == 0 {
      judged.phrases[rng.below(judged.phrases.size)] = "w{rng.below(9)}"
    }

    if rng.below(3) == 0 {
      listed = model.Application.all.filter(_ => rng.below(4) > 0)
      judged.applications = if listed.is_empty() or rng.below(4) == 0 { none } else { listed }
    }

    if rng.below(3) == 0 { judged.effect = Effect.all[rng.below(Effect.all.size)] }
    if rng.below(3) == 0 {
      judged.hundredths = max(judged.hundredths + rng.below(3) - 1, 0)
    }

    drawn.push(judged)
  }

  rng.shuffle(edit drawn)
  drawn
}

// Reads the sounds of the commands at `positions` from their row of the report.
fn World.read_sounds(self, row: Str, positions: [Int]) -> List<Phone?> {
  label = "   {positions.map(at => @label(at)).join(" + ")}  "
  expect row.starts_with(label)
  names = row[label.size..].words().list()
  expect names.all(name => ["M", "N", "T", "-"].has(name))
  sounds = names.map(name => Phone.from_name(name.lower_ascii()))
  expect model.ways_to_say(@words_of(positions)).has(sounds.filter_map(sound => sound))
  sounds
}

// Two alignments may tie, so this accepts any that's real and adds up to the distance.
fn World.expect_alignment(self, rows: [Str], finding: Finding) {
  said = @read_sounds(rows[0], finding.positions[..1])
  heard = @read_sounds(rows[1], finding.positions[1..])
  expect said.size == heard.size
  var paid = List<Int>()
  for at, sound in said {
    expect sound is not none or heard[at] is not none
    if sound != heard[at] { paid.push(@prices.between(sound, heard[at])) }
  }

  expect paid.sum() == finding.hundredths
  cells = paid.map(price => model.decimal(price).without_trailing_zeros())
  expect rows[2..].map(row => row.words().list().join(" "))
    == if paid.is_empty() { [] } else { ["cost {cells.join(" ")}"] }
}

fn World.unchecked_paragraph(self) -> Text {
  var lines = List<Text>()
  for word in Set.of(@lines.flat_map(line => line.phrase).filter(word => word >= @words.size)) {
    lines.push("\"w{word}\" has no pronunciation, in:")
    for at, line in @lines {
      if line.phrase.has(word) { lines.push("   \"{line.spelling()}\" ({@label(at)})") }
    }
  }

  lines.join("\n")
}

fn World.last_paragraph(self, collision_count: Int, unchecked_count: Int) -> Text {
  counts = model.Application.all.filter_map(one => {
    count = @lines.count(line => line.place != :anywhere and line.place.applications.has(one))
    if count > 0 { "{one.name} ({count})" } else { none }
  })

  applications = if counts.is_empty() { "" } else { "Applications: {counts.join(", ")}\n" }
  hidden_count = @findings().size - collision_count
  hidden = if @judged is none { "" } else { "Known and not shown: {hidden_count}\n" }
  found = collision_count.with_noun("collision", "collisions")
  checked = (@lines.size - unchecked_count).with_noun("checked command", "checked commands")
  "{applications}{hidden}{found} among {checked}, with {unchecked_count} unchecked.\n"
}

fn World.expect_report(self, outcome: CommandResult) {
  if @lines.is_empty() {
    expect outcome == no_commands()
    return
  }

  findings = @findings().filter(finding => not @hides(finding))
  paragraphs = outcome.stdout.split_text("\n\n").list()
  var next = 0, number = 0
  for rank, heading in ["COULD DELETE OR SEND SOMETHING", "COULD EDIT SOMETHING", "HARMLESS"] {
    section = findings.filter(finding => finding.rank == rank)
    if section.is_empty() { continue }
    expect paragraphs[next] == heading
    next += 1
    for finding in section {
      number += 1
      var rows = paragraphs[next].lines()
      if not @lines_matching(finding).is_empty() {
        expect rows.pop() == "   worse than when it was judged"
      }

      expect rows[0] == "{number}. {@title(finding)}"
      @expect_alignment(rows[1..], finding)
      next += 1
    }
  }

  unchecked_count = @lines.count(line => line.phrase.any(word => word >= @words.size))
  var ending: List<Text> = [@last_paragraph(findings.size, unchecked_count)]
  if unchecked_count > 0 { ending = ["UNCHECKED", @unchecked_paragraph()] + ending }
  expect paragraphs[next..].join("\n\n") == ending.join("\n\n")
  expect outcome.exit_code == if findings.is_empty() and unchecked_count == 0 { 0 } else { 1 }
  expect outcome.stderr == @warnings()
}

fn World.with_its_files(self, scene: fn()) {
  with_files(@commands_file(), @words_file(), @prices.file(), @known_file(), scene)
}

fn World.arguments(self) -> Text { "{everything} -d {model.decimal(@limit)}" }

test "every line of the report agrees with the model" (seed: u64) with scenarios {
  set_time_limit(120s)
  var rng = random.new(seed)
  world = draw_world(edit rng)
  world.with_its_files(() => { world.expect_report(run_command(world.arguments())) })
}

test "with a known file, every line of the report agrees with the model" (seed: u64)
    with scenarios {
  set_time_limit(120s)
  var rng = random.new(seed), world = draw_world(edit rng)
  world.judged = world.draw_judged(edit rng)
  world.with_its_files(() => {
    world.expect_report(run_command("{world.arguments()} -k known"))
  })
}

// Returns a list for -r, and the collisions that it chooses. Its items may overlap, in any order.
fn draw_list(shown: [Finding], edit rng: Rng) -> (Text, List<Finding>) {
  var items = List<Text>(), is_chosen = List.filled(shown.size, false)
  for _ in 0..=rng.below(3) {
    if shown.is_empty() or rng.below(4) == 0 {
      items.push("minor")
      for at, finding in shown {
        if finding.rank > 0 { is_chosen[at] = true }
      }
    } else {
      first = rng.below(shown.size)
      last = if rng.below(2) == 0 { first } else { first + rng.below(shown.size - first) }
      items.push(if first == last { "{first + 1}" } else { "{first + 1}-{last + 1}" })
      for at in first..=last { is_chosen[at] = true }
    }
  }

  positions = List.filled_by(shown.size, at => at).filter(at => is_chosen[at])
  (items.join(","), positions.map(at => shown[at]))
}

// Whether writing this over `earlier` would lose none of what that agreed to.
fn Judged.keeps(self, earlier: Judged) -> Bool {
  names_all(@applications, earlier.applications)
    and allows(@effect, earlier.effect)
    and @hundredths <= earlier.hundredths
}

// Returns the known file's lines after -r, and what it shows of them on standard error.
fn World.remember(self, chosen: [Finding]) -> (List<Judged>, Text) {
  earlier = @judged else []
  var judged = copy earlier, written = List<Judged>(), shown = ""
  for finding in chosen {
    new = @judgment_of(finding)
    if written.has(new) { continue }
    written.push(new)
    matching = @lines_matching(finding)
    last = earlier.find_last_where(line => matching.has(line))
    if last is some(at) and judged[at] == earlier[at] and new.keeps(earlier[at]) {
      judged[at] = new
      shown.add("updated line {at + 1}: ")
    } else {
      judged.push(new)
    }

    shown.add(new.line())
  }

  (judged, shown)
}

test "-r writes the model's lines, and reports as the next run does" (seed: u64) with scenarios {
  set_time_limit(120s)
  var rng = random.new(seed), before = draw_world(edit rng)
  before.judged = before.draw_judged(edit rng)
  (list, chosen) =
    draw_list(before.findings().filter(finding => not before.hides(finding)), edit rng)
  (judged, shown) = before.remember(chosen)
  after = World { ..before, judged }
  expect chosen.all(finding => after.hides(finding))
  expect before.findings().all(finding => after.hides(finding) or not before.hides(finding))

  arguments = "{before.arguments()} -k known"
  before.with_its_files(() => {
    remembering = run_command("{arguments} -r {list}")
    expect read_file("known") == after.known_file()
    next = run_command(arguments)
    after.expect_report(next)
    stderr = next.stderr + shown
    expect remembering == CommandResult { ..next, stderr }
  })
}

// A byte-order mark, a zero-width space, a soft hyphen, a word joiner and a left-to-right mark.
const invisible = ['\u{feff}', '\u{200b}', '\u{ad}', '\u{2060}', '\u{200e}']

fn sprinkle_invisible(file: Str, edit rng: Rng) -> Text {
  var sprinkled = ""
  for char in file.chars {
    if rng.below(10) == 0 { sprinkled.push_char(invisible[rng.below(invisible.size)]) }
    sprinkled.push_char(char)
  }

  sprinkled
}

test "files that look the same give the same report" (seed: u64) with scenarios {
  set_time_limit(120s)
  var rng = random.new(seed)
  world = draw_world(edit rng)
  with_files(sprinkle_invisible(world.commands_file(), edit rng), () => {
    write_file("words", sprinkle_invisible(";;;\n{world.words_file()}", edit rng))
    write_file("costs", sprinkle_invisible("# guesses\n{world.prices.file()}", edit rng))
    world.expect_report(run_command(world.arguments()))
  })
}

const cmudict_sounds = """
  AA AE AH AO AW AY B CH D DH EH ER EY F G HH IH IY JH K L M N NG OW OY P R S SH T TH UH UW V W Y Z ZH
  """

test "of all the names of one or two letters, just CMUdict's 39 are accepted" {
  letters = "ABCDEFGHIJKLMNOPQRSTUVWXYZ".char_list().map(letter => "{letter}")
  names = letters.flat_map(first => [first] + letters.map(second => first + second))
  var alphabet = Alphabet.new(), accepted = List<Text>()
  for name in names {
    _ = alphabet.sound(name) catch _ { continue }
    accepted.push(name)
  }

  expect accepted.size == 39 and accepted.join(" ") == cmudict_sounds
}

// One of CMUdict's sounds, which half of the time has a character changed, added or left out.
fn draw_sound(edit rng: Rng) -> Text {
  names = cmudict_sounds.words().list()
  var chars = names[rng.below(names.size)].char_list()
  strays = "ABCDEFGHIJKLMNOPQRSTUVWXYZ3.;ə".char_list()
  stray = strays[rng.below(strays.size)]
  match rng.below(6) {
    0 => chars[rng.below(chars.size)] = stray
    1 => chars.insert(rng.below(chars.size + 1), stray)
    2 if chars.size > 1 => _ = chars.remove(rng.below(chars.size))
    else => {}
  }

  chars.map(char => "{char}").join("")
}

// Returns the new file, and the line's number in it.
fn insert_line(file: Str, line: Str, edit rng: Rng) -> (Text, Int) {
  var lines = file.lines()
  at = rng.below(lines.size + 1)
  lines.insert(at, line)
  (lines.join("\n"), at + 1)
}

test "wherever a sound is written, there's a report only if it's an accepted one" (seed: u64)
    with scenarios {
  set_time_limit(120s)
  var rng = random.new(seed)
  world = draw_world(edit rng)
  sound = draw_sound(edit rng)
  written = "{if rng.below(2) == 0 { sound } else { sound.lower_ascii() }}{["", "0", "1", "2"][rng.below(4)]}"
  places = [
    ("words", "spare {written} M"),
    ("words", "spare(2) M N {written}"),
    ("more", "spare M {written} T"),
    ("costs", "{written} OY 0.5"),
    ("costs", "OY {written} 0.5"),
  ]

  with_files(
    world.commands_file(),
    () => for (file, line) in places {
      if file == "costs" and sound == "OY" { continue }  // It can't be confused with itself.
      files = [
        ("words", world.words_file()),
        ("more", "every {cmudict_sounds}"),
        ("costs", world.prices.file()),
      ]
      for (name, text) in files { write_file(name, text) }
      (_, original) = files.first_where(((name, _)) => name == file) else panic("it's listed")
      (changed, line_number) = insert_line(original, line, edit rng)
      write_file(file, changed)

      outcome = run_command("{world.arguments()} -p more")
      if world.lines.is_empty() or cmudict_sounds.words().has(sound) {
        world.expect_report(outcome)
      } else {
        expect outcome == unaccepted(file, line_number, written)
      }
    },
  )
}

// The line and the name of the first application that the declaration lacks.
fn World.first_undeclared(self) -> (Int, Text)? {
  for at, line in @lines {
    if line.place == :anywhere { continue }
    for application in line.place.applications {
      if not @declared.has(application.name) { return (@line_number(at), application.name) }
    }
  }

  none
}

test "with a declaration, there's a report only if it has every application that's named" (
  seed: u64,
) with scenarios {
  set_time_limit(120s)
  var rng = random.new(seed)
  var world = draw_world(edit rng)
  names: List<Text> = ["editor", "mail", "shell", "mial", "edit", "shells"]
  world.declared = names.filter(_ => rng.below(5) > 0) + ["unused"]
  rng.shuffle(edit world.declared)
  world.with_its_files(() => {
    outcome = run_command(world.arguments())
    if world.first_undeclared() is some((line_number, name)) {
      expect outcome == undeclared(line_number, name)
    } else {
      world.expect_report(outcome)
    }
  })
}

test "everywhere is refused in any case, at any place in any list" (
  others: List<model.Application>,
  seed: u64,
) with scenarios {
  var rng = random.new(seed)
  var names = others.map(one => Text(one.name))
  names.insert(
    rng.below(names.size + 1),
    ["everywhere", "Everywhere", "EVERY\u{ad}WHERE"][rng.below(3)],
  )
  list = names.join(", ")
  files = [
    "# mine\nsend | {list} | sends",
    "applications: editor, mail, shell\nsend | {list} | sends",
    "# mine\napplications: {list}\nsend | * | sends",
  ]
  with_files(
    "",
    () => for file in files {
      write_file("commands", file)
      expect run_command(everything) == refusal("commands: line 2: {not_an_application}")
    },
  )
}
