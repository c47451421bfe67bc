// What the report says, and what the exit code is.
import random
import server/scenarios { CommandResult, run_command, start_command, write_file }
import ../main { everything, with_files }
import ./world { draw_world }

test "collisions are printed with their sounds aligned, and the dangerous ones first"
    with scenarios {
  list = """
    right | * | harmless
    write | * | harmless
    line  | editor, shell | harmless
    lime  | shell, editor | edits

    # Mail
    end   | * | harmless
    send  | mail | sends
    """
  stdout = """
    COULD DELETE OR SEND SOMETHING

    1. "end" sounds like "send" in mail, at distance 0.65
       line 7, harmless  -     EH  N  D
       line 8, sends     S     EH  N  D
       cost              0.65

    COULD EDIT SOMETHING

    2. "line" sounds like "lime" in editor and shell, at distance 0.30
       line 3, harmless  L  AY  N
       line 4, edits     L  AY  M
       cost                     0.3

    HARMLESS

    3. "right" sounds like "write" everywhere, at distance 0.00
       line 1, harmless  R  AY  T
       line 2, harmless  R  AY  T

    Applications: editor (2), mail (1), shell (2)
    3 collisions among 6 checked commands, with 0 unchecked.

    """
  with_files(list, () => {
    expect run_command(everything) == CommandResult { exit_code: 1, stdout }
    expect run_command("{everything} --max-distance 0.3").stdout.contains("\n2 collisions")
    expect run_command("{everything} -d 0").stdout.contains("\n1 collision ")
  })
}

test "collisions that tie come in the order of their lines" with scenarios {
  list = """
    right | * | harmless
    write | * | harmless
    ice cream | editor | harmless
    i scream | editor, mail | edits
    line | shell | deletes
    lime | * | harmless
    rite | mail | harmless
    """
  words = """
    right R AY1 T
    write R AY1 T
    rite R AY1 T
    ice AY1 S
    cream K R IY1 M
    i AY1
    scream S K R IY1 M
    line L AY1 N
    lime L AY1 M
    """
  stdout = """
    COULD DELETE OR SEND SOMETHING

    1. "line" sounds like "lime" in shell, at distance 0.30
       line 5, deletes   L  AY  N
       line 6, harmless  L  AY  M
       cost                     0.3

    COULD EDIT SOMETHING

    2. "ice cream" sounds like "i scream" in editor, at distance 0.00
       line 3, harmless  AY  S  K  R  IY  M
       line 4, edits     AY  S  K  R  IY  M

    HARMLESS

    3. "right" sounds like "write" everywhere, at distance 0.00
       line 1, harmless  R  AY  T
       line 2, harmless  R  AY  T

    4. "right" sounds like "rite" in mail, at distance 0.00
       line 1, harmless  R  AY  T
       line 7, harmless  R  AY  T

    5. "write" sounds like "rite" in mail, at distance 0.00
       line 2, harmless  R  AY  T
       line 7, harmless  R  AY  T

    Applications: editor (2), mail (2), shell (1)
    5 collisions among 7 checked commands, with 0 unchecked.

    """
  with_files(list, words, "M N 0.3\n", () => {
    expect run_command("{everything} -d 0.3") == CommandResult { exit_code: 1, stdout }
  })
}

test "a command that sounds like two others run together is reported" with scenarios {
  stdout = """
    COULD DELETE OR SEND SOMETHING

    1. "align" sounds like "a" + "lime" in editor, at distance 0.30
       line 1, edits                       AH  L  AY  N
       line 2, harmless + line 3, deletes  AH  L  AY  M
       cost                                           0.3

    Applications: editor (1)
    1 collision among 3 checked commands, with 0 unchecked.

    """
  with_files("align | editor | edits\na | * | harmless\nlime | * | deletes", () => {
    expect run_command(everything) == CommandResult { exit_code: 1, stdout }
  })
}

test "commands in different applications don't collide" with scenarios {
  with_files("write | editor | deletes\nright | mail | sends\nright | shell | edits", () => {
    stdout = """
      Applications: editor (1), mail (1), shell (1)
      0 collisions among 3 checked commands, with 0 unchecked.

      """
    expect run_command(everything) == CommandResult { stdout }
  })
}

test "a pair doesn't collide if no one application has all three commands" with scenarios {
  list = """
    align | editor, mail | edits
    a | shell, editor | deletes
    line | mail, shell | harmless
    """
  stdout = """
    Applications: editor (2), mail (2), shell (2)
    0 collisions among 3 checked commands, with 0 unchecked.

    """
  with_files(list, costs: "", () => {
    expect run_command("{everything} -d 0.99") == CommandResult { stdout }
  })
}

test "a command's fourth application counts, with or without a declaration" with scenarios {
  declaration = each("Applications: Mail, chat, editor, terminal, browser", "")
  list = """
    # my commands
    {declaration}
    send | chat, editor, mail, terminal | sends
    sent | terminal | harmless
    """
  stdout = """
    COULD DELETE OR SEND SOMETHING

    1. "send" sounds like "sent" in terminal, at distance 0.30
       line 3, sends     S  EH  N  D
       line 4, harmless  S  EH  N  T
       cost                        0.3

    Applications: chat (1), editor (1), mail (1), terminal (2)
    1 collision among 2 checked commands, with 0 unchecked.

    """
  with_files(list, () => {
    write_file("words", "send S EH1 N D\nsent S EH1 N T\n")
    write_file("costs", "T D 0.3\n")
    expect run_command(everything) == CommandResult { exit_code: 1, stdout }
  })
}

test "the closest of a word's pronunciations is the one that's shown" with scenarios {
  with_files("READ | Mail | harmless\r\nred | mail | edits\r\n", () => {
    expect run_command(everything).stdout.contains("0.00\n   line 1, harmless  R  EH  D\n")
  })
}

test "a word's fifth pronunciation counts, in the same list or a later one" with scenarios {
  four = "sql EH1 S K Y UW1 EH1 L\nsql(2) S K W IY1 L\nsql(3) S K W EH1 L\nsql(4) S IH1 K AH0 L\n"
  rest = "sql(5) S IY1 K W AH0 L\nsequel S IY1 K W AH0 L\n"
  stdout = """
    COULD DELETE OR SEND SOMETHING

    1. "sql" sounds like "sequel" everywhere, at distance 0.00
       line 1, sends     S  IY  K  W  AH  L
       line 2, harmless  S  IY  K  W  AH  L

    1 collision among 2 checked commands, with 0 unchecked.

    """
  with_files("sql | * | sends\nsequel | * | harmless\n", () => {
    write_file("costs", "")
    write_file("words", four + rest)
    expect run_command("{everything} -d 0") == CommandResult { exit_code: 1, stdout }
    write_file("words", four)
    write_file("mine", rest)
    expect run_command("{everything} -p mine -d 0") == CommandResult { exit_code: 1, stdout }
  })
}

test "a word with no pronunciation is unchecked until a list has it" with scenarios {
  stdout = """
    UNCHECKED

    "sendd" has no pronunciation, in:
       "sendd" (line 2, edits)
       "sendd yeet line yeet" (line 3, deletes)
    "yeet" has no pronunciation, in:
       "sendd yeet line yeet" (line 3, deletes)

    0 collisions among 1 checked command, with 2 unchecked.

    """
  with_files("send | * | sends\nsendd | * | edits\nsendd yeet line yeet | * | deletes", () => {
    expect run_command(everything) == CommandResult { exit_code: 1, stdout }
    write_file("mine", "sendd s eh n d\nyeet y iy t")
    expect run_command("{everything} -p mine").stdout
      .ends_with("\n1 collision among 3 checked commands, with 0 unchecked.\n")
  })
}

test "one run gives collisions from a second list, unchecked words and a warning" with scenarios {
  list = """
    git push | terminal | sends
    jet push | * | harmless
    yeet git yeet | * | deletes
    yeet | * | edits
    """
  stdout = """
    COULD DELETE OR SEND SOMETHING

    1. "git push" sounds like "jet push" in terminal, at distance 0.40
       line 1, sends     JH  IH   T  P  UH  SH
       line 2, harmless  JH  EH   T  P  UH  SH
       cost                  0.4

    UNCHECKED

    "yeet" has no pronunciation, in:
       "yeet git yeet" (line 3, deletes)
       "yeet" (line 4, edits)

    Applications: terminal (1)
    1 collision among 2 checked commands, with 2 unchecked.

    """
  stderr = "soundalike: warning: the costs name sounds that no word has: NG\n"
  with_files(list, "git G IH1 T\njet JH EH1 T\npush P UH1 SH\n", "IH EH 0.4\nNG - 0.5\n", () => {
    write_file("mine", "git JH IH1 T\n")
    expect run_command("{everything} -p mine -d 0.5")
      == CommandResult { exit_code: 1, stdout, stderr }
  })
}

test "a word matches in any case, however its accents were typed, but not without them"
    with scenarios {
  with_files("RE\u{301}SUME\u{301} | * | edits\nrésumé | * | edits\nresume | * | edits", () => {
    write_file("mine", "Résumé R EH Z AH M EY")
    stdout = run_command("{everything} -p mine").stdout
    expect stdout.contains("\"resume\" has no pronunciation")
    expect stdout.ends_with("\n1 collision among 2 checked commands, with 1 unchecked.\n")
  })
}

test "a control character in the input doesn't reach the terminal" with scenarios {
  with_files("a\u{1b} | * | edits\nred | b\u{1b} | edits\nread | * | edits", () => {
    stdout = run_command(everything).stdout
    expect stdout.contains("\"a\u{fffd}\" has no") and stdout.contains(" in b\u{fffd},")
    expect not stdout.contains("\u{1b}")
  })
}

test "a file whose commands are all unchecked is still reported" with scenarios {
  stdout = """
    UNCHECKED

    "yeet" has no pronunciation, in:
       "yeet" (line 1, deletes)

    0 collisions among 0 checked commands, with 1 unchecked.

    """
  with_files("yeet | * | deletes", () => {
    expect run_command(everything) == CommandResult { exit_code: 1, stdout }
  })
}

test "a reader that goes away ends the tool with 141" with scenarios {
  with_files("send | * | sends", () => {
    process = start_command(everything)
    process.close_output()
    expect process.wait_for_exit(1m) == 141
  })
}

test "every line of the report agrees with the model" (seed: u64) with scenarios {
  set_time_limit(120s)
  var rng = random.new(seed)
  world = draw_world(edit rng)
  world.with_its_files(() => { world.expect_report(run_command(world.arguments())) })
}
