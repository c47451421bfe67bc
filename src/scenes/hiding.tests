// Which collisions the known file hides (-k).
import random
import server/scenarios { CommandResult, run_command, write_file }
import ../main { declared_set, everything, refusal, small_set, with_judgments, with_known }
import ./world { draw_world }

test "judged collisions are hidden, and a line that no command fits gets a warning" with scenarios {
  judged = """
    # judged in May
    END | Send | * | deletes | 0.5  # fine
    align | line | a | editor | edits | 0
    align | line | editor | edits | 0.40
    undo | end | * | edits | 0.90

    """
  stdout = """
    COULD EDIT SOMETHING

    1. "align" sounds like "a" + "line" in editor, at distance 0.00
       line 3, edits                     AH  L  AY  N
       line 4, edits + line 5, harmless  AH  L  AY  N

    UNCHECKED

    "kubectl" has no pronunciation, in:
       "kubectl" (line 6, sends)

    Applications: chat (1), editor (3), mail (1), terminal (1)
    Known and not shown: 2
    1 collision among 5 checked commands, with 1 unchecked.

    """
  stderr = "soundalike: warning: known: line 5: no command has this phrase: undo\n"
  with_judgments("{small_set}kubectl | terminal | sends\n", judged, () => {
    expect run_command(with_known) == CommandResult { exit_code: 1, stdout, stderr }
  })
}

test "a collision that's wider, more damaging or closer than it was judged is marked"
    with scenarios {
  judged = """
    send | end | mail | sends | 0.60
    send | end | chat | sends | 0.60
    align | a | line | editor | harmless | 0.00
    align | line | editor | edits | 0.41

    """
  stdout = """
    COULD DELETE OR SEND SOMETHING

    1. "send" sounds like "end" in chat and mail, at distance 0.60
       line 1, sends     S    EH  N  D
       line 2, harmless  -    EH  N  D
       cost              0.6
       worse than when it was judged

    COULD EDIT SOMETHING

    2. "align" sounds like "a" + "line" in editor, at distance 0.00
       line 3, edits                     AH  L  AY  N
       line 4, edits + line 5, harmless  AH  L  AY  N
       worse than when it was judged

    3. "align" sounds like "line" in editor, at distance 0.40
       line 3, edits     AH   L  AY  N
       line 5, harmless  -    L  AY  N
       cost              0.4
       worse than when it was judged

    Applications: chat (1), editor (3), mail (1)
    Known and not shown: 0
    3 collisions among 5 checked commands, with 0 unchecked.

    """
  with_judgments(small_set, judged, () => {
    expect run_command(with_known) == CommandResult { exit_code: 1, stdout }
  })
}

test "naming every declared application doesn't cover everywhere" with scenarios {
  stdout = """
    COULD DELETE OR SEND SOMETHING

    1. "upup" sounds like "up" + "up" in mail, at distance 0.00
       line 4, deletes                      AH  P  AH  P
       line 5, harmless + line 5, harmless  AH  P  AH  P

    COULD EDIT SOMETHING

    2. "right" sounds like "write" everywhere, at distance 0.00
       line 2, harmless  R  AY  T
       line 3, edits     R  AY  T
       worse than when it was judged

    Applications: mail (1)
    Known and not shown: 0
    2 collisions among 4 checked commands, with 0 unchecked.

    """
  with_judgments(declared_set, "right | write | editor, mail | edits | 0.00", () => {
    expect run_command(with_known) == CommandResult { exit_code: 1, stdout }
  })
}

test "all is clear once every collision is hidden, and only those within -d are counted"
    with scenarios {
  judged = "end | send | * | deletes | 0\nundo | end | * | edits | 0"
  with_judgments("send | * | deletes\nend | * | harmless", judged, () => {
    last = "0 collisions among 2 checked commands, with 0 unchecked.\n"
    stderr = "soundalike: warning: known: line 2: no command has this phrase: undo\n"
    expect run_command(with_known)
      == CommandResult { stdout: "Known and not shown: 1\n{last}", stderr }
    expect run_command("{everything} -d 0.59 --known known")
      == CommandResult { stdout: "Known and not shown: 0\n{last}", stderr }
  })
}

test "a judgment doesn't hide an unchecked word, whose command still has its phrase"
    with scenarios {
  with_judgments("yeet | * | sends\nend | * | harmless", "yeet | end | * | sends | 0", () => {
    outcome = run_command(with_known)
    expect outcome.exit_code == 1 and outcome.stderr == ""
    expect outcome.stdout.starts_with("UNCHECKED\n\n\"yeet\" has no pronunciation")
  })
}

test "a bad, missing or second known file is refused" with scenarios {
  list = "applications: editor, mail, chat\n{small_set}"
  with_judgments(list, "send | end | chat, mial | sends | 0.60\n", () => {
    expect run_command(with_known)
      == refusal("known: line 1: \"mial\" isn't a declared application")
    write_file("known", "# mine\nsend | end | * | sends | near")
    expect run_command(with_known)
      == refusal("known: line 2: a distance is a number from 0 up, with at most two decimal places")
    expect run_command("{everything} -k none") == refusal("none: no such file or folder")
    expect run_command("{with_known} -k known") == refusal("--known was given twice (see --help)")
  })
}

test "with a known file, every line of the report agrees with the model" (seed: u64)
    with scenarios {
  set_time_limit(120s)
  var rng = random.new(seed), world = draw_world(edit rng)
  world.judged = world.draw_judged(edit rng)
  world.with_its_files(() => {
    world.expect_report(run_command("{world.arguments()} -k known"))
  })
}
