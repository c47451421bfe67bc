// How the input files are read, whatever their kind, and how bad input is refused.
import random { Rng }
import server/scenarios { run_command, write_file }
import ../main { everything, no_commands, pronunciations, refusal, with_files }
import ./world { draw_world }

test "bad input is refused, with its file and line" with scenarios {
  with_files("send | * | sends", () => {
    write_file("bad", "# a comment\nsend\n")
    expect run_command("bad -p words -c costs") == refusal(
      "bad: line 2: expected a phrase, its applications and its effect, as in: undo | * | edits"
    )
    expect run_command("{everything} -p bad")
      == refusal("bad: line 2: expected a word and its sounds, as in: undo AH N D UW")
    expect run_command("commands -p words -c bad")
      == refusal("bad: line 2: expected two sounds and a cost, as in: M N 0.3")
    expect run_command("none -p words -c costs") == refusal("none: no such file or folder")
    for arguments in ["commands -c costs", "commands -p words", "{everything} -d -1"] {
      expect run_command(arguments).exit_code == 2
    }
  })
}

test "a bad line's number counts comments and blank lines, in the costs and the known file"
    with scenarios {
  known =
    "# judged in May\r\n\r\nsend | end | * | sends | 0.60\r\nsend | end | mail | sends | 0.605"
  with_files(
    "send | mail, chat | sends\nend | * | harmless\n",
    costs: "S - 0.6\n",
    known: known,
    () => {
      expect run_command("{everything} -k known") == refusal(
        "known: line 4: a distance is a number from 0 up, with at most two decimal places"
      )
      write_file("costs", "S - 0.6\n# again\n- s 0.5\n")
      expect run_command(everything)
        == refusal("costs: line 3: an earlier line gives these sounds a different cost")
    },
  )
}

test "a file with no commands isn't all clear" with scenarios {
  with_files(
    each("# nothing yet\n", "", " \n\n", "applications: mail\n# send | mail | sends"),
    () => { expect run_command(everything) == no_commands() },
  )
}

test "a second file of costs doesn't silently replace the first" with scenarios {
  with_files("line | * | deletes\nlime | * | harmless", () => {
    write_file("mine", "T D 0.3")
    expect run_command("{everything} -c mine -d 0.5")
      == refusal("--costs was given twice (see --help)")
  })
}

test "a list in Latin-1 is refused, so its pronunciations aren't lost" with scenarios {
  with_files("café | * | sends\ncopy | * | harmless", () => {
    write_file("more", "café K AE F EY\ncopy K AA P IY")
    write_file("mine", concat(["caf", [0xe9], " K AA P IY"]))
    expect run_command("{everything} -p more -p mine")
      == refusal("mine: line 1: the line isn't UTF-8")
  })
}

test "a byte-order mark between two joined lists doesn't hide a collision" with scenarios {
  with_files("lime | * | deletes\nred | * | harmless", () => {
    write_file("words", "{pronunciations}\n\u{feff}lime R EH D")
    expect run_command(everything).stdout.contains("\"red\" everywhere, at distance 0.00")
  })
}

test "a zero-width space in an application's name doesn't hide a collision" with scenarios {
  with_files("write | mail\u{200b} | sends\nright | mail | harmless", () => {
    expect run_command(everything).stdout.contains("\"right\" in mail, at distance 0.00")
  })
}

test "commands whose lines end in CR alone aren't taken for one long comment" with scenarios {
  with_files("# mine\rwrite | * | sends\rright | * | harmless\r", () => {
    expect run_command(everything) == refusal("commands: line 1: lines have to end in LF or CR LF")
  })
}

// Unicode's other line breaks: CR, vertical tab, form feed, next line, and the two separators.
const odd_breaks = ['\r', '\u{b}', '\u{c}', '\u{85}', '\u{2028}', '\u{2029}']

test "in every file, a line break other than LF or CR LF is refused unless it hides nothing"
    with scenarios {
  (file, line) =
    each(("commands", "lime | * | sends"), ("words", "lime L AY M"), ("costs", "M N 0.3"))
  odd = each(odd_breaks)
  with_files("lime | * | sends", () => {
    write_file(file, "{line}\n")
    expected = run_command(everything)
    expect expected.exit_code == 0
    write_file(file, "{odd}\n{odd}{line}{odd}\r\n")
    expect run_command(everything) == expected

    for earlier in [line, "# mine", ";;; mine"] {
      write_file(file, "\n{earlier}{odd}{line}\n")
      expect run_command(everything) == refusal("{file}: line 2: lines have to end in LF or CR LF")
    }
  })
}

// A byte-order mark, a zero-width space, a soft hyphen, a word joiner and a left-to-right mark.
const invisible = ['\u{feff}', '\u{200b}', '\u{ad}', '\u{2060}', '\u{200e}']

fn sprinkle_invisible(file: Str, edit rng: Rng) -> Text {
  var sprinkled = ""
  for char in file.chars {
    if rng.below(10) == 0 { sprinkled.push_char(invisible[rng.below(invisible.size)]) }
    sprinkled.push_char(char)
  }

  sprinkled
}

test "files that look the same give the same report" (seed: u64) with scenarios {
  set_time_limit(120s)
  var rng = random.new(seed)
  world = draw_world(edit rng)
  with_files(sprinkle_invisible(world.commands_file(), edit rng), () => {
    write_file("words", sprinkle_invisible(";;;\n{world.words_file()}", edit rng))
    write_file("costs", sprinkle_invisible("# guesses\n{world.prices.file()}", edit rng))
    world.expect_report(run_command(world.arguments()))
  })
}
