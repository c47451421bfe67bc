// A model of a whole run, for the scenes that draw their input files. It works out what the report
// and the known file should say, and calls none of the program's logic.
import random { Rng }
import server/scenarios { CommandResult }
import ../commands { Effect }
import ../main { everything, no_commands, with_files }
import ../model { Entry, Finding, Phone, Place, Prices, Ways }

// A drawn set of input files. Word n is spelled "wn", and those from `words.size` on aren't listed.
// The commands have a line each, after a declaration if `declared` isn't empty.
pub data World {
  words: List<Ways>,
  lines: List<Line>,
  prices: Prices,
  limit: Int,
  declared: List<Text> = [],
  judged: List<Judged>? = none,  // the known file's lines, if there's one
}

pub data Line { phrase: List<Size>, place: Place, effect: Effect }

// A line of the known file. Its applications are none for "*".
pub data Judged {
  phrases: List<Text>,
  applications: List<model.Application>?,
  effect: Effect,
  hundredths: Int,
}

pub fn draw_world(edit rng: Rng) -> World {
  words =
    List.filled_by(7, _ => Ways(List.filled_by(1 + rng.below(2), _ => model.draw_way(edit rng))))
  unlisted_count = rng.below(4)
  lines = List.filled_by(rng.below(9), _ => Line {
    phrase: List.filled_by(1 + rng.below(3), _ => Size(rng.below(words.size + unlisted_count))),
    place: Place.all[rng.below(Place.all.size)],
    effect: if rng.below(2) == 0 { :harmless } else { Effect.all[rng.below(Effect.all.size)] },
  })

  World { words, lines, prices: model.draw_prices(edit rng), limit: rng.below(151) }
}

fn Line.spelling(self) -> Text { @phrase.map(word => "w{word}").join(" ") }

pub fn World.commands_file(self) -> Text {
  declaration = if @declared.is_empty() { "" } else { "applications: {@declared.join(", ")}\n" }
  declaration
    + @lines.map(line => "{line.spelling()} | {line.place.written} | {line.effect.name}\n").join("")
}

fn World.line_number(self, at: Int) -> Int {
  if @declared.is_empty() { at + 1 } else { at + 2 }
}

pub fn World.words_file(self) -> Text {
  var file = "unused M N T\n"  // With this, no sound in the costs gets a warning.
  for number, ways in @words {
    for way in ways {
      file.add("W{number} {way.map(phone => phone.name).join(" ")}\n")
    }
  }

  file
}

fn World.is_checked(self, at: Int) -> Bool { @lines[at].phrase.all(word => word < @words.size) }

fn World.words_of(self, positions: [Int]) -> List<Ways> {
  positions.flat_map(at => @lines[at].phrase.map(word => @words[word]))
}

pub fn World.findings(self) -> List<Finding> {
  checked = List.filled_by(@lines.size, at => at).filter(at => @is_checked(at))
  entries = checked.map(at => {
    Entry { words: @words_of([at]), place: @lines[at].place, effect: @lines[at].effect }
  })

  model.findings(entries, @prices)
    .filter(finding => finding.hundredths <= @limit)
    .map(finding => Finding { ..finding, positions: finding.positions.map(at => checked[at]) })
}

fn World.label(self, at: Int) -> Text { "line {@line_number(at)}, {@lines[at].effect.name}" }

fn World.phrases_of(self, finding: Finding) -> List<Text> {
  finding.positions.map(at => @lines[at].spelling())
}

// Returns none for everywhere.
fn World.applications_of(self, finding: Finding) -> List<model.Application>? {
  involved = finding.positions.map(at => @lines[at])
  if involved.all(line => line.place == :anywhere) { return none }
  model.Application.all.filter(one => involved.all(line => line.place.applications.has(one)))
}

fn World.title(self, finding: Finding) -> Text {
  phrases = @phrases_of(finding).map(phrase => "\"{phrase}\"")
  place = if @applications_of(finding) is some(common) {
    "in {common.map(one => one.name).join(" and ")}"
  } else {
    "everywhere"
  }

  "{phrases[0]} sounds like {phrases[1..].join(" + ")} {place}, at distance {model.decimal(finding.hundredths)}"
}

fn Judged.line(self) -> Text {
  applications = @applications.map(listed => listed.map(one => one.name).join(", ")) else "*"
  "{@phrases.join(" | ")} | {applications} | {@effect.name} | {model.decimal(@hundredths)}\n"
}

pub fn World.known_file(self) -> Text { (@judged else []).map(judged => judged.line()).join("") }

fn World.lines_matching(self, finding: Finding) -> List<Judged> {
  phrases = @phrases_of(finding)
  (@judged else []).filter(judged => {
    judged.phrases == phrases or (phrases.size == 2 and judged.phrases == phrases.reversed())
  })
}

// None stands for "*".
fn names_all(named: List<model.Application>?, needed: List<model.Application>?) -> Bool {
  match (named, needed) {
    (none, _) => true
    (some(_), none) => false
    (some(listed), some(common)) => common.all(one => listed.has(one))
  }
}

// Whether a line that says `judged` agrees to a command that has this effect.
table allows(judged: Effect, effect: Effect) -> Bool {
  :deletes  | _                             => true
  :sends    | :sends or :edits or :harmless => true
  :edits    | :edits or :harmless           => true
  :harmless | :harmless                     => true
  _         | _                             => false
}

pub fn World.hides(self, finding: Finding) -> Bool {
  @lines_matching(finding).any(judged => {
    is_named = names_all(judged.applications, @applications_of(finding))
    is_allowed = finding.positions.all(at => allows(judged.effect, @lines[at].effect))
    is_named and is_allowed and finding.hundredths >= judged.hundredths
  })
}

fn World.warnings(self) -> Text {
  in_use = @lines.map(line => line.spelling())
  var warnings = ""
  for at, judged in @judged else [] {
    phrase = judged.phrases.first_where(one => not in_use.has(one)) else continue
    warnings.add(
      "soundalike: warning: known: line {at + 1}: no command has this phrase: {phrase}\n"
    )
  }

  warnings
}

// The line that -r should write.
fn World.judgment_of(self, finding: Finding) -> Judged {
  effects = finding.positions.map(at => @lines[at].effect)
  in_order: List<Effect> = [:deletes, :sends, :edits, :harmless]
  Judged {
    phrases: @phrases_of(finding),
    applications: @applications_of(finding),
    effect: in_order.filter(effect => effects.has(effect))[0],
    hundredths: finding.hundredths,
  }
}

// Lines drawn from nothing would hardly ever match. So each begins as a collision's own, even one
// that's beyond the limit, and then any of its parts may be changed.
pub fn World.draw_judged(self, edit rng: Rng) -> List<Judged> {
  near = World { ..self, limit: @limit + 20 }.findings()
  var drawn = List<Judged>()
  for finding in near.flat_map(finding => List.filled(rng.below(3), finding)) {
    var judged = @judgment_of(finding)
    if rng.below(3) == 0 { rng.shuffle(edit judged.phrases) }
    if rng.below(8) == 0 {
      judged.phrases[rng.below(judged.phrases.size)] = "w{rng.below(9)}"
    }

    if rng.below(3) == 0 {
      listed = model.Application.all.filter(_ => rng.below(4) > 0)
      judged.applications = if listed.is_empty() or rng.below(4) == 0 { none } else { listed }
    }

    if rng.below(3) == 0 { judged.effect = Effect.all[rng.below(Effect.all.size)] }
    if rng.below(3) == 0 {
      judged.hundredths = max(judged.hundredths + rng.below(3) - 1, 0)
    }

    drawn.push(judged)
  }

  rng.shuffle(edit drawn)
  drawn
}

// Reads the sounds of the commands at `positions` from their row of the report.
fn World.read_sounds(self, row: Str, positions: [Int]) -> List<Phone?> {
  label = "   {positions.map(at => @label(at)).join(" + ")}  "
  expect row.starts_with(label)
  names = row[label.size..].words().list()
  expect names.all(name => ["M", "N", "T", "-"].has(name))
  sounds = names.map(name => Phone.from_name(name.lower_ascii()))
  expect model.ways_to_say(@words_of(positions)).has(sounds.filter_map(sound => sound))
  sounds
}

// Two alignments may tie, so this accepts any that's real and adds up to the distance.
fn World.expect_alignment(self, rows: [Str], finding: Finding) {
  said = @read_sounds(rows[0], finding.positions[..1])
  heard = @read_sounds(rows[1], finding.positions[1..])
  expect said.size == heard.size
  var paid = List<Int>()
  for at, sound in said {
    expect sound is not none or heard[at] is not none
    if sound != heard[at] { paid.push(@prices.between(sound, heard[at])) }
  }

  expect paid.sum() == finding.hundredths
  cells = paid.map(price => model.decimal(price).without_trailing_zeros())
  expect rows[2..].map(row => row.words().list().join(" "))
    == if paid.is_empty() { [] } else { ["cost {cells.join(" ")}"] }
}

fn World.unchecked_paragraph(self) -> Text {
  var lines = List<Text>()
  for word in Set.of(@lines.flat_map(line => line.phrase).filter(word => word >= @words.size)) {
    lines.push("\"w{word}\" has no pronunciation, in:")
    for at, line in @lines {
      if line.phrase.has(word) { lines.push("   \"{line.spelling()}\" ({@label(at)})") }
    }
  }

  lines.join("\n")
}

fn World.last_paragraph(self, collision_count: Int, unchecked_count: Int) -> Text {
  counts = model.Application.all.filter_map(one => {
    count = @lines.count(line => line.place != :anywhere and line.place.applications.has(one))
    if count > 0 { "{one.name} ({count})" } else { none }
  })

  applications = if counts.is_empty() { "" } else { "Applications: {counts.join(", ")}\n" }
  hidden_count = @findings().size - collision_count
  hidden = if @judged is none { "" } else { "Known and not shown: {hidden_count}\n" }
  found = collision_count.with_noun("collision", "collisions")
  checked = (@lines.size - unchecked_count).with_noun("checked command", "checked commands")
  "{applications}{hidden}{found} among {checked}, with {unchecked_count} unchecked.\n"
}

pub fn World.expect_report(self, outcome: CommandResult) {
  if @lines.is_empty() {
    expect outcome == no_commands()
    return
  }

  findings = @findings().filter(finding => not @hides(finding))
  paragraphs = outcome.stdout.split_text("\n\n").list()
  var next = 0, number = 0
  for rank, heading in ["COULD DELETE OR SEND SOMETHING", "COULD EDIT SOMETHING", "HARMLESS"] {
    section = findings.filter(finding => finding.rank == rank)
    if section.is_empty() { continue }
    expect paragraphs[next] == heading
    next += 1
    for finding in section {
      number += 1
      var rows = paragraphs[next].lines()
      if not @lines_matching(finding).is_empty() {
        expect rows.pop() == "   worse than when it was judged"
      }

      expect rows[0] == "{number}. {@title(finding)}"
      @expect_alignment(rows[1..], finding)
      next += 1
    }
  }

  unchecked_count = @lines.count(line => line.phrase.any(word => word >= @words.size))
  var ending: List<Text> = [@last_paragraph(findings.size, unchecked_count)]
  if unchecked_count > 0 { ending = ["UNCHECKED", @unchecked_paragraph()] + ending }
  expect paragraphs[next..].join("\n\n") == ending.join("\n\n")
  expect outcome.exit_code == if findings.is_empty() and unchecked_count == 0 { 0 } else { 1 }
  expect outcome.stderr == @warnings()
}

pub fn World.with_its_files(self, scene: fn()) {
  with_files(@commands_file(), @words_file(), @prices.file(), @known_file(), scene)
}

pub fn World.arguments(self) -> Text { "{everything} -d {model.decimal(@limit)}" }

// Returns a list for -r, and the collisions that it chooses. Its items may overlap, in any order.
pub fn draw_list(shown: [Finding], edit rng: Rng) -> (Text, List<Finding>) {
  var items = List<Text>(), is_chosen = List.filled(shown.size, false)
  for _ in 0..=rng.below(3) {
    if shown.is_empty() or rng.below(4) == 0 {
      items.push("minor")
      for at, finding in shown {
        if finding.rank > 0 { is_chosen[at] = true }
      }
    } else {
      first = rng.below(shown.size)
      last = if rng.below(2) == 0 { first } else { first + rng.below(shown.size - first) }
      items.push(if first == last { "{first + 1}" } else { "{first + 1}-{last + 1}" })
      for at in first..=last { is_chosen[at] = true }
    }
  }

  positions = List.filled_by(shown.size, at => at).filter(at => is_chosen[at])
  (items.join(","), positions.map(at => shown[at]))
}

// Whether writing this over `earlier` would lose none of what that agreed to.
fn Judged.keeps(self, earlier: Judged) -> Bool {
  names_all(@applications, earlier.applications)
    and allows(@effect, earlier.effect)
    and @hundredths <= earlier.hundredths
}

// Returns the known file's lines after -r, and what it shows of them on standard error.
pub fn World.remember(self, chosen: [Finding]) -> (List<Judged>, Text) {
  earlier = @judged else []
  var judged = copy earlier, written = List<Judged>(), shown = ""
  for finding in chosen {
    new = @judgment_of(finding)
    if written.has(new) { continue }
    written.push(new)
    matching = @lines_matching(finding)
    last = earlier.find_last_where(line => matching.has(line))
    if last is some(at) and judged[at] == earlier[at] and new.keeps(earlier[at]) {
      judged[at] = new
      shown.add("updated line {at + 1}: ")
    } else {
      judged.push(new)
    }

    shown.add(new.line())
  }

  (judged, shown)
}

// The line and the name of the first application that the declaration lacks.
pub fn World.first_undeclared(self) -> (Int, Text)? {
  for at, line in @lines {
    if line.place == :anywhere { continue }
    for application in line.place.applications {
      if not @declared.has(application.name) { return (@line_number(at), application.name) }
    }
  }

  none
}
