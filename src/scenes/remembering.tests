// Which lines -r writes, on a disk that works.
import random
import server/scenarios { CommandResult, read_file, run_command, write_file }
import ../main {
  align_lines, declared_set, everything, judged_again, judged_in_may, refusal, send_line, small_set,
  with_judgments, with_known,
}
import ./world { World, draw_list, draw_world }

test "what's remembered is added to a new file, shown, and hidden from then on" with scenarios {
  one_left = """
    COULD DELETE OR SEND SOMETHING

    1. "send" sounds like "end" in chat and mail, at distance 0.60
       line 1, sends     S    EH  N  D
       line 2, harmless  -    EH  N  D
       cost              0.6

    Applications: chat (1), editor (3), mail (1)
    Known and not shown: 2
    1 collision among 5 checked commands, with 0 unchecked.

    """
  none_left = """
    Applications: chat (1), editor (3), mail (1)
    Known and not shown: 3
    0 collisions among 5 checked commands, with 0 unchecked.

    """
  with_judgments(small_set, none, () => {
    expect run_command("{with_known} -r minor")
      == CommandResult { exit_code: 1, stdout: one_left, stderr: align_lines }
    expect run_command("{with_known} -r 1")
      == CommandResult { stdout: none_left, stderr: send_line }
    expect run_command("{with_known} -r 1") == refusal("--remember: the report has no collision 1")
    expect run_command("{with_known} --remember minor") == CommandResult { stdout: none_left }
    expect run_command(with_known) == CommandResult { stdout: none_left }
    expect read_file("known") == align_lines + send_line
  })
}

test "a worse collision's line is rewritten, and shown in the report's order" with scenarios {
  earlier = "right | write | editor, mail | edits | 0.00"
  added = "upup | up | up | mail | deletes | 0.00\n"
  updated = "right | write | * | edits | 0.00\n"
  stderr = "{added}updated line 1: {updated}"
  stdout = """
    Applications: mail (1)
    Known and not shown: 2
    0 collisions among 4 checked commands, with 0 unchecked.

    """
  with_judgments(declared_set, earlier, () => {
    expect run_command("{with_known} -r 1-2,2") == CommandResult { stdout, stderr }
    expect read_file("known") == updated + added
  })
}

test "a rewritten line keeps its comment, and is shown without it" with scenarios {
  stdout = """
    COULD EDIT SOMETHING

    1. "align" sounds like "a" + "line" in editor, at distance 0.00
       line 3, edits                     AH  L  AY  N
       line 4, edits + line 5, harmless  AH  L  AY  N

    2. "align" sounds like "line" in editor, at distance 0.40
       line 3, edits     AH   L  AY  N
       line 5, harmless  -    L  AY  N
       cost              0.4

    Applications: chat (1), editor (3), mail (1)
    Known and not shown: 1
    2 collisions among 5 checked commands, with 0 unchecked.

    """
  with_judgments(small_set, judged_in_may, () => {
    expect run_command("{with_known} -r 1")
      == CommandResult { exit_code: 1, stdout, stderr: "updated line 2: {send_line}" }
    expect run_command(with_known) == CommandResult { exit_code: 1, stdout }
    expect read_file("known") == judged_again
  })
}

test "one run rewrites and appends, and leaves a worse collision that isn't chosen" with scenarios {
  start = "send | end | chat, mail | sends | 0.70\n\n  "
  added = "align | a | line | editor | edits | 0.00\n"
  updated = "align | line | editor | edits | 0.40"
  stdout = """
    COULD DELETE OR SEND SOMETHING

    1. "send" sounds like "end" in chat and mail, at distance 0.60
       line 1, sends     S    EH  N  D
       line 2, harmless  -    EH  N  D
       cost              0.6
       worse than when it was judged

    Applications: chat (1), editor (3), mail (1)
    Known and not shown: 2
    1 collision among 5 checked commands, with 0 unchecked.

    """
  with_judgments(small_set, "{start}align | line | editor | harmless | 0.40 # rare", () => {
    expect run_command("{with_known} -r minor")
      == CommandResult { exit_code: 1, stdout, stderr: "{added}updated line 3: {updated}\n" }
    expect run_command("{with_known} -r 1-2")
      == refusal("--remember: the report has no collision 2")
    expect run_command(with_known) == CommandResult { exit_code: 1, stdout }
    expect read_file("known") == "{start}{updated} # rare\n{added}"
  })
}

test "the last matching line is the one that's rewritten, and it keeps its CR LF" with scenarios {
  first = "send | end | mail | sends | 0.90\r\n"
  earlier = first
    + "align | a | line | editor | edits | 0.3\t# a | b\r\n"
    + "end | send | chat, mail | sends | 0.80 # again\r\n"
  stderr = "updated line 3: {send_line}updated line 2: {align_lines}"
  stdout = """
    Applications: chat (1), editor (3), mail (1)
    Known and not shown: 3
    0 collisions among 5 checked commands, with 0 unchecked.

    """
  with_judgments(small_set, earlier, () => {
    expect run_command("{with_known} -r 1-3") == CommandResult { stdout, stderr }
    expect run_command(with_known) == CommandResult { stdout }
    expect read_file("known")
      == first
        + "align | a | line | editor | edits | 0.00\t# a | b\r\n"
        + "send | end | chat, mail | sends | 0.60 # again\r\n"
        + "align | line | editor | edits | 0.40\n"
  })
}

test "remembering a phrase in one application doesn't undo its judgment in another" with scenarios {
  in_mail = "send | end | mail | sends | 0.60  # asks first\n"
  (earlier, list) = each<(Text, Text)>((in_mail, "1"), (in_mail.replace("0.60", "0.7"), "1-2"))
  added = "send | end | chat | sends | 0.60\n"
  stdout = """
    Applications: chat (1), mail (1)
    Known and not shown: 2
    0 collisions among 3 checked commands, with 0 unchecked.

    """
  with_judgments("send | chat | sends\nsend | mail | sends\nend | * | harmless", earlier, () => {
    outcome = run_command("{with_known} -r {list}")
    expect outcome.exit_code == 0 and outcome.stdout == stdout and outcome.stderr.starts_with(added)
    expect run_command(with_known) == CommandResult { stdout }
    expect read_file("known") == in_mail + added
  })
}

const one_hidden = """
  Applications: chat (1), mail (1)
  Known and not shown: 1
  0 collisions among 2 checked commands, with 0 unchecked.

  """

test "a line that says sends doesn't hide a new deletion, until -r rewrites it" with scenarios {
  judged = "send | end | chat, mail | sends | 0.60  # mail asks first\n"
  stdout = """
    COULD DELETE OR SEND SOMETHING

    1. "send" sounds like "end" in chat and mail, at distance 0.60
       line 1, sends    S    EH  N  D
       line 2, deletes  -    EH  N  D
       cost             0.6
       worse than when it was judged

    Applications: chat (1), mail (1)
    Known and not shown: 0
    1 collision among 2 checked commands, with 0 unchecked.

    """
  stderr = "updated line 1: send | end | chat, mail | deletes | 0.60\n"
  with_judgments("send | mail, chat | sends\nend | * | deletes\n", judged, () => {
    expect run_command(with_known) == CommandResult { exit_code: 1, stdout }
    expect run_command("{with_known} -r 1") == CommandResult { stdout: one_hidden, stderr }
    expect read_file("known") == "send | end | chat, mail | deletes | 0.60  # mail asks first\n"
  })
}

test "remembering a harmless phrase doesn't hide the same phrase where it deletes" with scenarios {
  list = "send | mail, chat | sends\nend | * | harmless\nend | mail | deletes\n"
  stdout = """
    COULD DELETE OR SEND SOMETHING

    1. "end" sounds like "end" in mail, at distance 0.00
       line 2, harmless  EH  N  D
       line 3, deletes   EH  N  D

    2. "send" sounds like "end" in mail, at distance 0.60
       line 1, sends    S    EH  N  D
       line 3, deletes  -    EH  N  D
       cost             0.6
       worse than when it was judged

    Applications: chat (1), mail (2)
    Known and not shown: 1
    2 collisions among 3 checked commands, with 0 unchecked.

    """
  with_judgments(list, none, () => {
    expect run_command("{with_known} -r 2")
      == CommandResult { exit_code: 1, stdout, stderr: send_line }
  })
}

test "a line that says deletes stays when its collision is closer, but only sends" with scenarios {
  judged = "send | end | chat, mail | deletes | 0.70\n"
  with_judgments("send | mail, chat | sends\nend | * | harmless\n", judged, () => {
    expect run_command("{with_known} -r 1")
      == CommandResult { stdout: one_hidden, stderr: send_line }
    expect read_file("known") == judged + send_line

    write_file("commands", "send | mail, chat | sends\nend | * | deletes\n")
    write_file("costs", "S - 0.7\n")
    expect run_command("{everything} -k known") == CommandResult { stdout: one_hidden }
  })
}

test "a missing file is created even if there's nothing minor to remember" with scenarios {
  with_judgments("send | * | sends\nend | * | harmless", none, () => {
    outcome = run_command("{with_known} -r minor")
    expect read_file("known") == ""
    expect outcome.exit_code == 1 and outcome == run_command(with_known)
  })
}

test "two collisions that make the same line add it once, with deletes before sends"
    with scenarios {
  with_judgments(
    "send | * | sends\nend | mail | deletes\nsend | chat | sends\nend | mail | deletes",
    none,
    () => {
      expect run_command("{with_known} -r 1-4").exit_code == 0
      expect read_file("known") == """
        send | send | chat | sends | 0.00
        end | end | mail | deletes | 0.00
        send | end | mail | deletes | 0.60

        """
    },
  )
}

test "a name with a # or a control character is hidden once it's remembered" with scenarios {
  with_judgments("c#\u{1b} |#general,mail | sends\nend | * | harmless", none, () => {
    write_file("mine", "c#\u{1b} S EH N D")
    expect run_command("{with_known} -p mine -r 1").stderr
      == "c#\u{fffd} | end |#general, mail | sends | 0.60\n"
    expect run_command("{with_known} -p mine").exit_code == 0
  })
}

test "after bad input, there's no report and the known file is as it was" with scenarios {
  judged = each<Str?>(none, "# mine", judged_in_may)
  malformed = "expected numbers, ranges or minor, with commas between them, as in: 2,4-6,minor"
  with_judgments(small_set, judged, () => {
    refused = [
      ("{everything} -r 1", "--remember needs --known (see --help)"),
      ("{with_known} -r 1 -r 2", "--remember was given twice (see --help)"),
      ("{with_known} -r 1,", "--remember: {malformed}"),
      ("{with_known} -r 1,3-2", "--remember: the range 3-2 is backward"),
      ("{with_known} -r 1-4", "--remember: the report has no collision 4"),
      ("{with_known} -r 1 -p none", "none: no such file or folder"),
    ]
    for (arguments, message) in refused {
      expect run_command(arguments) == refusal(message)
      expect read_file("known") == judged
    }

    write_file("known", "send | end | * | sends | near")
    expect run_command("{with_known} -r 1")
      == refusal("known: line 1: a distance is a number from 0 up, with at most two decimal places")
    expect read_file("known") == "send | end | * | sends | near"
  })
}

test "judgments aren't added to another input that's still empty" with scenarios {
  with_judgments(small_set, "", () => {
    expect run_command(
      "commands -p words -k known -r minor {each("-c known", "-c costs -p ./known")}"
    ) == refusal("known: the known file can't also be another input")
    expect read_file("known") == ""
  })
}

test "-r writes the model's lines, and reports as the next run does" (seed: u64) with scenarios {
  set_time_limit(120s)
  var rng = random.new(seed), before = draw_world(edit rng)
  before.judged = before.draw_judged(edit rng)
  (list, chosen) =
    draw_list(before.findings().filter(finding => not before.hides(finding)), edit rng)
  (judged, shown) = before.remember(chosen)
  after = World { ..before, judged }
  expect chosen.all(finding => after.hides(finding))
  expect before.findings().all(finding => after.hides(finding) or not before.hides(finding))

  arguments = "{before.arguments()} -k known"
  before.with_its_files(() => {
    remembering = run_command("{arguments} -r {list}")
    expect read_file("known") == after.known_file()
    next = run_command(arguments)
    after.expect_report(next)
    stderr = next.stderr + shown
    expect remembering == CommandResult { ..next, stderr }
  })
}
