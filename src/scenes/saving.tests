// Saving the known file when the disk fails, or while another run or an editor changes it.
import file_details
import sim
import server/scenarios {
  CommandResult, check_all_or_nothing, check_concurrent, read_file, run_command, start_command,
  write_file,
}
import ../main {
  align_lines, everything, judged_again, judged_in_may, send_line, small_set, with_judgments,
  with_known,
}

// A run with -r makes fewer than this, even if its save fails.
const file_operation_limit = 50

// Runs -r with this list, and holds it up before each of its file operations in turn while
// `meanwhile` runs. If it ends before that operation, `meanwhile` runs afterward.
fn remember_beside<T>(list: Str, meanwhile: concurrent fn() -> T) -> (CommandResult, T) {
  held_up_at = each(1..=file_operation_limit)
  (outcome, other) = sim.pause_at_file_operation(
    held_up_at,
    200ms,
    () => run_command("{with_known} -r {list}"),
    _ => meanwhile(),
  )

  if held_up_at == file_operation_limit { expect other is none }
  (outcome, other else meanwhile())
}

fn add_note(path: Str) { write_file(path, "{read_file(path) else ""}# note\n") }

fn link_known_to_real() {
  scenarios.main_host().run_function(() => {
    file_details.make_symlink("real", "known") catch e { panic("{e}") }
  })
}

fn is_still_linked() -> Bool {
  scenarios.main_host().run_function(() => {
    (file_details.link_target("known") catch _ { return false }) == "real".bytes
  })
}

fn warns_of_lines(outcome: CommandResult) -> Bool {
  outcome.stderr.contains("it may have the new lines")
}

// Runs a test on each kind of known file, and passes it the name of the file that has the lines.
fn with_each_known_file(scene: fn(Str)) {
  with_judgments(small_set, none, () => {
    path = each("known", "real")
    if path == "real" { link_known_to_real() }
    if each<Str?>(none, "# x\n", judged_in_may) is some(text) { write_file(path, text) }
    scene(path)
    expect path == "known" or is_still_linked()
  })
}

// Whatever else happens, a run must leave its user with a true idea of whether `lines` were saved.
fn expect_truth_about(lines: Str, outcome: CommandResult, path: Str) {
  file = read_file(path) else ""
  if outcome.exit_code == 0 or outcome.exit_code == 1 {
    expect lines.lines().all(line => file.contains(line))
  } else {
    expect outcome.exit_code == 3 and outcome.stdout == ""
    expect warns_of_lines(outcome) or not lines.lines().any(line => file.contains(line))
  }
}

// A save makes fewer changes to the disk than this, even if an editor makes it start again.
const change_limit = 12

fn fail_change(step: Int) {
  scenarios.main_host().edit_disk(disk => { disk.failing_changes = [step] })
}

test "a known file that can't be written exits with 3, and there's no report" with scenarios {
  judged = each<Str>("# mine", judged_in_may)
  with_judgments(small_set, judged, () => {
    expect run_command("{everything} -k nowhere/known -r 1") == CommandResult {
      exit_code: 3,
      stderr: "soundalike: nowhere/known: can't be written: no such file or folder\n",
    }

    scenarios.set_disk_fault(:full)
    outcome = run_command("{with_known} -r 1")
    expect outcome.exit_code == 3 and outcome.stdout == "" and not warns_of_lines(outcome)
    expect read_file("known") == judged
  })
}

test "if the disk stops syncing, a change is left only where the message says so" with scenarios {
  (before, after) = each<(Str?, Text)>(
    (none, send_line),
    ("# mine", "# mine\n{send_line}"),
    (judged_in_may, judged_again),
  )
  (good_syncs, exit_code, is_changed, is_warned) =
    each((0, 3, false, false), (1, 3, true, true), (2, 1, true, false), (3, 1, true, false))
  with_judgments(small_set, before, () => {
    scenarios.set_disk_fault(:error_after(good_syncs), optional: true)
    outcome = run_command("{with_known} -r 1")
    expect outcome.exit_code == exit_code and outcome.stdout.is_empty() == (exit_code == 3)
    expect warns_of_lines(outcome) == is_warned
    if is_changed {
      expect read_file("known") == after
    } else {
      expect read_file("known") == before
    }
  })
}

test "whichever step of a save fails, a change is left only where the message says so"
    with scenarios {
  with_judgments(small_set, judged_in_may, () => {
    fail_change(each(0..10))
    outcome = run_command("{with_known} -r 1")
    if outcome.exit_code == 3 {
      expect outcome.stdout == ""
      expect read_file("known")
        == if warns_of_lines(outcome) { judged_again } else { judged_in_may }
    } else {
      expect outcome.exit_code == 1 and read_file("known") == judged_again
    }
  })
}

test "a save that fails late doesn't erase what another run has saved since" with scenarios {
  with_judgments(small_set, "# x\n", () => {
    scenarios.set_disk_fault(:error_after(1), optional: true)
    (_, other) = remember_beside("1", () => {
      scenarios.set_disk_fault(:ok)
      run_command("{with_known} -r minor")
    })

    expect other.stderr == align_lines
    expect read_file("known") is some(file) and file.contains(align_lines)
  })
}

test "a save that fails late doesn't remove a link to a file that wasn't there yet" with scenarios {
  with_judgments(small_set, none, () => {
    link_known_to_real()
    scenarios.set_disk_fault(:error_after(1))
    outcome = run_command("{with_known} -r 1")
    expect outcome.exit_code == 3 and outcome.stdout == ""
    expect is_still_linked()
    expect read_file("real") is none or warns_of_lines(outcome)
  })
}

test "a save that fails late says that its line may be there, even if an editor added another"
    with scenarios {
  with_judgments(small_set, "# x\n", () => {
    scenarios.set_disk_fault(:error_after(1))
    (outcome, _) = remember_beside("1", () => add_note("known"))
    expect outcome.exit_code == 3 and outcome.stdout == ""
    expect read_file("known") == "# x\n# note\n" or warns_of_lines(outcome)
  })
}

test "wherever a save fails and another run cuts in, both tell the truth, and a link stays"
    with scenarios {
  set_time_limit(120s)
  with_each_known_file(path => {
    fail_change(each(0..=change_limit))
    (outcome, process) = remember_beside("1", () => {
      started = start_command("{with_known} -r minor")
      _ = started.wait_for_exit(100ms)  // It may have to wait until the first run goes on.
      started
    })

    exit_code = process.wait_for_exit(1m) else panic("the second run got its turn")
    other = CommandResult { exit_code, stdout: process.stdout(), stderr: process.stderr() }
    expect_truth_about(send_line, outcome, path)
    expect_truth_about(align_lines, other, path)
  })
}

test "wherever a save fails and an editor cuts in, the run tells the truth, and a link stays"
    with scenarios {
  set_time_limit(120s)
  with_each_known_file(path => {
    step = each(0..=change_limit)
    fail_change(step)
    (outcome, _) = remember_beside("1", () => add_note(path))
    if step == change_limit { expect outcome.exit_code == 1 }
    expect_truth_about(send_line, outcome, path)
  })
}

test "a run tells the truth about its save, even if the disk dies and nothing can be read back"
    with scenarios {
  with_each_known_file(path => {
    failing_calls = [each(0..=file_operation_limit)] + List.filled(file_operation_limit, 0)
    scenarios.main_host().edit_disk(disk => { disk.failing_calls = failing_calls })
    outcome = run_command("{with_known} -r 1")
    scenarios.main_host().edit_disk(disk => { disk.failing_calls = [] })

    if outcome.exit_code == 2 {  // An input couldn't be read.
      expect outcome.stdout == "" and not (read_file(path) else "").contains(send_line.trim())
    } else {
      expect_truth_about(send_line, outcome, path)
    }
  })
}

test "a failed save that had nothing to add doesn't warn of new lines" with scenarios {
  with_judgments(small_set, align_lines, () => {
    scenarios.set_disk_fault(:error)
    (outcome, _) = remember_beside("minor", () => add_note("known"))
    expect outcome.exit_code == 3 and outcome.stdout == "" and not warns_of_lines(outcome)
  })
}

const outdated_align = "align | a | line | editor | edits | 0.3  # mine"

test "whatever fails, the known file has all of the new lines or none" with scenarios {
  set_time_limit(120s)
  with_judgments(
    "align | * | edits\na | * | edits\nline | * | harmless",
    each<Str?>(none, "# mine", outdated_align),
    () => { check_all_or_nothing("{with_known} -r minor") },
  )
}

test "two runs that remember at once keep each other's judgments, and repeat none" with scenarios {
  set_time_limit(120s)
  with_judgments(small_set, each<Str?>(none, "# mine", outdated_align), () => {
    check_concurrent(
      "{with_known} -r minor",
      "{everything} -d {each("0", "0.6")} -k known -r minor",
    )
  })
}

test "two runs that remember different collisions at once keep each other's judgments"
    with scenarios {
  set_time_limit(120s)
  with_judgments(small_set, "# mine", () => {
    simulate(only: [], () => {
      processes = ["1", "minor"].map(list => start_command("{with_known} -r {list}"))
      for process in processes { expect process.wait_for_exit(1m) is 0 | 1 }
    })

    expect read_file("known") is some(file)
      and ["# mine\n{send_line}{align_lines}", "# mine\n{align_lines}{send_line}"].has(file)
  })
}
