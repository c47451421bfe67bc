// Words the findings for the terminal.
import io
import printf
import unicode
import ./alignment { Column }
import ./collisions { Collision }
import ./commands { Command }
import ./costs { Costs }
import ./findings { Findings }
import ./outline { Block, Section }
import ./scopes { Scope }
import ./sounds { Alphabet }
import ./vocabulary { Vocabulary }

table heading(section: Section) -> Str {
  :collisions(:deletes_or_sends) => "COULD DELETE OR SEND SOMETHING"
  :collisions(:edits)            => "COULD EDIT SOMETHING"
  :collisions(:harmless)         => "HARMLESS"
  :unchecked                     => "UNCHECKED"
}

// The collisions are in order of rank.
pub fn print(found: Findings, vocabulary: Vocabulary, costs: Costs, alphabet: Alphabet)
    fails io.Error {
  // Every block of the outline is printed, in order, and nothing else is.
  claim if succeeds {
    io.printed() == outline.of(found.shown, vocabulary.unchecked)
      .flat_map(block => text_of(block, found, vocabulary, costs, alphabet).bytes)
  }

  print_blocks(outline.of(found.shown, vocabulary.unchecked), found, vocabulary, costs, alphabet)
}

fn print_blocks(
  blocks: [Block],
  found: Findings,
  vocabulary: Vocabulary,
  costs: Costs,
  alphabet: Alphabet,
) fails io.Error {
  claim if succeeds {
    io.printed()
      == blocks.flat_map(block => text_of(block, found, vocabulary, costs, alphabet).bytes)
  }

  io.with_stdout(
    add => for block in blocks { add(text_of(block, found, vocabulary, costs, alphabet)) }
  )
}

fn text_of(
  block: Block,
  found: Findings,
  vocabulary: Vocabulary,
  costs: Costs,
  alphabet: Alphabet,
) -> Text {
  match block {
    :heading(section) => "{heading(section)}\n\n"
    :collision(at) => {
      collision = found.shown[at]
      mark = if found.worse.has(at) { "   worse than when it was judged\n" } else { "" }
      "{at + 1}. {describe(collision)}\n{aligned_sounds(collision, costs, alphabet)}{mark}\n"
    }
    :unknown_word(word, commands) => unknown_word(word, commands)
    :blank_line => "\n"
    :totals => {
      hidden = if found.hidden_count is some(count) { "Known and not shown: {count}\n" } else { "" }
      "{applications_line(vocabulary)}{hidden}{summary(found.shown.size, vocabulary)}\n"
    }
  }
}

fn describe(collision: Collision) -> Text {
  ours = quoted(collision.command.command)
  theirs = collision.sounds_like.map(other => quoted(other.command)).join(" + ")
  "{ours} sounds like {theirs} {place(collision.scope)}, at distance {collision.distance}"
}

// A row of sounds for each side, and below them the cost of each one that differs.
fn aligned_sounds(collision: Collision, costs: Costs, alphabet: Alphabet) -> Text {
  columns = collision.columns(costs)
  their_label = collision.sounds_like.map(other => label(other.command)).join(" + ")
  var rows: List<List<Text>> = [
    [label(collision.command.command)] + columns.map(column => Text(alphabet.name(column.said))),
    [their_label] + columns.map(column => Text(alphabet.name(column.heard))),
  ]
  if columns.any(column => column.said != column.heard) {
    rows.push([Text("cost")] + columns.map(cost_cell))
  }

  unicode.format_table(rows, []).lines().map(line => "   {line.trim_end()}\n").join("")
}

fn cost_cell(column: Column) -> Text {
  if column.said == column.heard { "" } else { column.cost.text().without_trailing_zeros() }
}

fn unknown_word(word: Str, commands: [Command]) -> Text {
  lines = commands.map(command => "   {quoted(command)} ({label(command)})\n")
  "\"{printf.replace_control_chars(word)}\" has no pronunciation, in:\n{lines.join("")}"
}

// A misspelled application would hide its command's collisions. Here it stands out.
fn applications_line(vocabulary: Vocabulary) -> Text {
  commands =
    vocabulary.spoken.map(one => one.command) + vocabulary.unchecked.map(one => one.command)
  var counts = Map<Text, Int>()
  for command in commands {
    :only(applications) = command.scope else continue
    for application in applications { counts.increment(application) }
  }

  if counts.is_empty() { return "" }
  listed = counts.map((application, count) => "{application} ({count})").sorted()
  "Applications: {printf.replace_control_chars(listed.join(", "))}\n"
}

fn summary(collision_count: Size, vocabulary: Vocabulary) -> Text {
  found = collision_count.with_noun("collision", "collisions")
  checked = vocabulary.spoken.size.with_noun("checked command", "checked commands")
  "{found} among {checked}, with {vocabulary.unchecked.size} unchecked."
}

fn quoted(command: Command) -> Text {
  "\"{printf.replace_control_chars(command.phrase.join(" "))}\""
}

fn label(command: Command) -> Text { "line {command.line_number}, {command.effect.name}" }

fn place(scope: Scope) -> Text {
  match scope {
    :everywhere => "everywhere"
    :only(applications) => "in {printf.replace_control_chars(applications.join(" and "))}"
  }
}
