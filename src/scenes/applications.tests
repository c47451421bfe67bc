// Which applications a command may name, with and without a declaration.
import random
import server/scenarios { CommandResult, run_command, write_file }
import ../main { everything, refusal, with_files }
import ../model
import ./world { draw_world }

fn undeclared(line_number: Int, name: Str) -> CommandResult {
  refusal("commands: line {line_number}: \"{name}\" isn't a declared application")
}

const not_an_application = "everywhere isn't an application: a command has * for all of them"

test "a mistyped application is refused, if the applications are declared" with scenarios {
  with_files("applications: mail, chat\nsend | mail | sends\nsent | mial | harmless\n", () => {
    write_file("words", "send S EH1 N D\nsent S EH1 N T\n")
    write_file("costs", "T D 0.3\n")
    expect run_command(everything) == undeclared(3, "mial")
  })
}

test "everywhere isn't taken for one more application" with scenarios {
  with_files("send | mail | sends\nsent | everywhere | harmless\n", () => {
    write_file("words", "send S EH1 N D\nsent S EH1 N T\n")
    write_file("costs", "T D 0.3\n")
    expect run_command(everything) == refusal("commands: line 2: {not_an_application}")
  })
}

test "with a declaration, there's a report only if it has every application that's named" (
  seed: u64,
) with scenarios {
  set_time_limit(120s)
  var rng = random.new(seed)
  var world = draw_world(edit rng)
  names: List<Text> = ["editor", "mail", "shell", "mial", "edit", "shells"]
  world.declared = names.filter(_ => rng.below(5) > 0) + ["unused"]
  rng.shuffle(edit world.declared)
  world.with_its_files(() => {
    outcome = run_command(world.arguments())
    if world.first_undeclared() is some((line_number, name)) {
      expect outcome == undeclared(line_number, name)
    } else {
      world.expect_report(outcome)
    }
  })
}

test "everywhere is refused in any case, at any place in any list" (
  others: List<model.Application>,
  seed: u64,
) with scenarios {
  var rng = random.new(seed)
  var names = others.map(one => Text(one.name))
  names.insert(
    rng.below(names.size + 1),
    ["everywhere", "Everywhere", "EVERY\u{ad}WHERE"][rng.below(3)],
  )
  list = names.join(", ")
  files = [
    "# mine\nsend | {list} | sends",
    "applications: editor, mail, shell\nsend | {list} | sends",
    "# mine\napplications: {list}\nsend | * | sends",
  ]
  with_files(
    "",
    () => for file in files {
      write_file("commands", file)
      expect run_command(everything) == refusal("commands: line 2: {not_an_application}")
    },
  )
}
