// Which sounds the pronunciations and the costs may name, with and without -s.
import random { Rng }
import server/scenarios { CommandResult, run_command, write_file }
import ../main { everything, refusal, with_files }
import ../sounds { Alphabet }
import ./world { draw_world }

fn unaccepted(file: Str, line_number: Int, sound: Str) -> CommandResult {
  refusal("{file}: line {line_number}: \"{sound}\" isn't an accepted sound (see --help)")
}

test "a sound that's only in the costs gets a warning" with scenarios {
  with_files("send | * | sends", () => {
    write_file("costs", "M NG 0.3\nM N 0.3\nzh - 0.5")
    expect run_command(everything) == CommandResult {
      stdout: "0 collisions among 1 checked command, with 0 unchecked.\n",
      stderr: "soundalike: warning: the costs name sounds that no word has: \"NG ZH\"\n",
    }
  })
}

test "a mistyped sound in a pronunciation is refused, so its collision isn't lost" with scenarios {
  (sounds, slip) = each(("JHH EH T", "JHH"), ("JH EH T# mine", "T#"), ("1.0 JH EH T", "1.0"))
  with_files("git | * | sends\njet | * | harmless\n", () => {
    write_file("words", "jet JH EH1 T\ngit {sounds}\n")
    write_file("costs", "")
    expect run_command("{everything} -d 0.5") == unaccepted("words", 2, slip)
  })
}

test "a mistyped sound in the costs is refused, so its collision isn't lost" with scenarios {
  with_files("send | mail | sends\nsent | * | harmless\n", () => {
    write_file("words", "send S EH1 N D\nsent S EH1 N T\n")
    write_file("costs", "T DD 0.3\n")
    expect run_command("{everything} -d 0.5") == unaccepted("costs", 1, "DD")
  })
}

test "a dash in a pronunciation is refused" with scenarios {
  with_files("send | * | sends", "send S - N D", () => {
    expect run_command(everything)
      == refusal("words: line 1: - isn't a sound, and only has a meaning in the costs")
  })
}

// Runs a test on a machine whose sounds are written in IPA.
fn with_ipa(sounds: [u8], scene: fn()) {
  with_files("send | * | sends\nsent | * | harmless\n", () => {
    write_file("words", "send s ɛ n d\nsent s ɛ n t\n")
    write_file("costs", "t d 0.3\n")
    write_file("sounds", sounds)
    scene()
  })
}

test "a list of sounds allows another notation, and is read as the other files are" with scenarios {
  stdout = """
    COULD DELETE OR SEND SOMETHING

    1. "send" sounds like "sent" everywhere, at distance 0.30
       line 1, sends     S  ɛ  N  D
       line 2, harmless  S  ɛ  N  T
       cost                       0.3

    1 collision among 2 checked commands, with 0 unchecked.

    """
  sounds = each(
    "# consonants\ns n d t\nɛ ə  # vowels\n",
    "\u{feff}S\tN\u{a0}D\u{200b}\r\n\r\nT Ɛ1",
    "s n d t ɛ0 ɛ2 s\ns",
  )
  with_ipa(sounds, () => {
    expect run_command("{everything} {each("-s", "--sounds")} sounds")
      == CommandResult { exit_code: 1, stdout }
  })
}

test "the listed sounds are accepted in place of CMUdict's, and not beside them" with scenarios {
  with_ipa("s n d t ɛ ə # m", () => {
    expect run_command(everything) == unaccepted("words", 1, "ɛ")
    write_file("mine", "mend M ɛ n d")
    expect run_command("{everything} -p mine -s sounds") == unaccepted("mine", 1, "M")
    write_file("mine", "n - 0.5\nm n 0.3")
    expect run_command("commands -p words -c mine -s sounds") == unaccepted("mine", 2, "m")

    write_file("mine", "ə - 0.5")
    outcome = run_command("commands -p words -c mine -s sounds")
    expect outcome.exit_code == 1
    expect outcome.stderr == "soundalike: warning: the costs name sounds that no word has: \"ə\"\n"

    write_file("sounds", "# none")
    expect run_command("{everything} -s sounds") == unaccepted("words", 1, "s")
  })
}

test "a bad, missing or second list of sounds is refused" with scenarios {
  with_ipa("s n d t ɛ", () => {
    expect run_command("{everything} -s sounds -s sounds")
      == refusal("--sounds was given twice (see --help)")
    expect run_command("{everything} -s none") == refusal("none: no such file or folder")
    bad_lines: [([u8], Str)] = [
      ("ɛ - t", "- isn't a sound, and only has a meaning in the costs"),
      ("-1", "- isn't a sound, and only has a meaning in the costs"),
      ([0xe9], "the line isn't UTF-8"),
      ("# vowels\rɛ", "lines have to end in LF or CR LF"),
    ]
    for (line, message) in bad_lines {
      write_file("sounds", concat(["s n d t\n", line]))
      expect run_command("{everything} -s sounds") == refusal("sounds: line 2: {message}")
    }
  })
}

test "two listed sounds that differ only in case are refused, and not merged" with scenarios {
  (words, sounds, problem) = each(
    ("sip s I p\nship S I p\n", "s S I p\n", "line 1: the sounds s and S"),
    ("sip s I1 p\nship sh I1 p\n", "s sh p I1\ni0\n", "line 2: the sounds I1 and i0"),
  )
  with_files("sip | * | harmless\nship | * | sends\n", () => {
    write_file("words", words)
    write_file("costs", "")
    write_file("sounds", sounds)
    expect run_command("{everything} -s sounds")
      == refusal("sounds: {problem} differ only in case, so rename one of them")
  })
}

test "a sound may be listed again, and its case doesn't matter in the other files" with scenarios {
  stdout = """
    COULD DELETE OR SEND SOMETHING

    1. "sip" sounds like "ship" everywhere, at distance 0.40
       line 1, harmless  S    IH  P
       line 2, sends     SH   IH  P
       cost              0.4

    1 collision among 2 checked commands, with 0 unchecked.

    """
  with_files("sip | * | harmless\nship | * | sends\n", () => {
    write_file("words", "sip S ih1 p\nship Sh IH0 P\n")
    write_file("costs", "s SH 0.4\n")
    write_file("sounds", "s sh p s  # S is only in this comment\nih ih0 ih1\n")
    expect run_command("{everything} -s sounds") == CommandResult { exit_code: 1, stdout }
  })
}

const cmudict_sounds = """
  AA AE AH AO AW AY B CH D DH EH ER EY F G HH IH IY JH K L M N NG OW OY P R S SH T TH UH UW V W Y Z ZH
  """

test "of all the names of one or two letters, just CMUdict's 39 are accepted" {
  letters = "ABCDEFGHIJKLMNOPQRSTUVWXYZ".char_list().map(letter => "{letter}")
  names = letters.flat_map(first => [first] + letters.map(second => first + second))
  var alphabet = Alphabet.new(), accepted = List<Text>()
  for name in names {
    _ = alphabet.sound(name) catch _ { continue }
    accepted.push(name)
  }

  expect accepted.size == 39 and accepted.join(" ") == cmudict_sounds
}

// One of CMUdict's sounds, which half of the time has a character changed, added or left out.
fn draw_sound(edit rng: Rng) -> Text {
  names = cmudict_sounds.words().list()
  var chars = names[rng.below(names.size)].char_list()
  strays = "ABCDEFGHIJKLMNOPQRSTUVWXYZ3.;ə".char_list()
  stray = strays[rng.below(strays.size)]
  match rng.below(6) {
    0 => chars[rng.below(chars.size)] = stray
    1 => chars.insert(rng.below(chars.size + 1), stray)
    2 if chars.size > 1 => _ = chars.remove(rng.below(chars.size))
    else => {}
  }

  chars.map(char => "{char}").join("")
}

// Returns the new file, and the line's number in it.
fn insert_line(file: Str, line: Str, edit rng: Rng) -> (Text, Int) {
  var lines = file.lines()
  at = rng.below(lines.size + 1)
  lines.insert(at, line)
  (lines.join("\n"), at + 1)
}

test "wherever a sound is written, there's a report only if it's an accepted one" (seed: u64)
    with scenarios {
  set_time_limit(120s)
  var rng = random.new(seed)
  world = draw_world(edit rng)
  sound = draw_sound(edit rng)
  written = "{if rng.below(2) == 0 { sound } else { sound.lower_ascii() }}{["", "0", "1", "2"][rng.below(4)]}"
  places = [
    ("words", "spare {written} M"),
    ("words", "spare(2) M N {written}"),
    ("more", "spare M {written} T"),
    ("costs", "{written} OY 0.5"),
    ("costs", "OY {written} 0.5"),
  ]

  with_files(
    world.commands_file(),
    () => for (file, line) in places {
      if file == "costs" and sound == "OY" { continue }  // It can't be confused with itself.
      files = [
        ("words", world.words_file()),
        ("more", "every {cmudict_sounds}"),
        ("costs", world.prices.file()),
      ]
      for (name, text) in files { write_file(name, text) }
      (_, original) = files.first_where(((name, _)) => name == file) else panic("it's listed")
      (changed, line_number) = insert_line(original, line, edit rng)
      write_file(file, changed)

      outcome = run_command("{world.arguments()} -p more")
      if world.lines.is_empty() or cmudict_sounds.words().has(sound) {
        world.expect_report(outcome)
      } else {
        expect outcome == unaccepted(file, line_number, written)
      }
    },
  )
}
