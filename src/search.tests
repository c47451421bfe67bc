import random
import ./commands { Effect }
import ./costs { Hundredths }
import ./lexicon { Lexicon }
import ./model { Phrase, Prices, sample_prices }
import ./sounds { Alphabet }
import ./vocabulary

type Application = editor | mail | shell

// Any two of the lists share an application, but the three together don't.
table Place  | written: Str    | applications: List<Application> {
  anywhere   | "*"             | [:editor, :mail, :shell]
  not_shell  | "editor, mail"  | [:editor, :mail]
  not_mail   | "shell, editor" | [:editor, :shell]
  not_editor | "mail, shell"   | [:mail, :shell]
  editor     | "editor"        | [:editor]
}

data Entry { words: Phrase, place: Place, effect: Effect }
type Entries = List<Entry> where it.size <= 6
type Limit = Int where 0 <= it <= 300

// A collision's rank, its distance in hundredths, and its commands' positions in the list.
type Finding = (Int, Int, List<Int>)

// Writes the entries out as the lines of the three files, and searches those.
fn findings(entries: [Entry], limit: Int, prices: Prices = sample_prices) -> List<Finding> {
  var alphabet = Alphabet.new(), costs = Costs.new(), words = Lexicon.new()
  var listed = List<commands.Command>()
  for line in prices.file().lines() { costs.add_line(line, edit alphabet) }
  for at, entry in entries {
    var phrase = ""
    for position, ways in entry.words {
      spelling = "word-{at}-{position}"
      phrase.add(" {spelling}")
      for way in ways {
        words.add_line("{spelling} {way.map(phone => phone.name).join(" ")}", edit alphabet)
      }
    }

    line = "{phrase} | {entry.place.written} | {entry.effect.name}"
    listed.push(commands.parse_line(line, at) else panic("the line isn't blank"))
  }

  spoken = vocabulary.pronounce(listed, words).spoken
  find_collisions(spoken, costs, Distance(Hundredths.units(limit)))
    .map(collision => (Int(collision.damage()), collision.distance.units, collision.line_numbers()))
}

// The first of `positions` is compared with the rest.
fn model_finding(entries: [Entry], positions: List<Int>, prices: Prices) -> Finding? {
  involved = positions.map(at => entries[at])
  if not Application.all.any(one => involved.all(entry => entry.place.applications.has(one))) {
    return none
  }

  rest = involved[1..].flat_map(entry => entry.words)
  distance = model.hundredths_between(involved[0].words, rest, prices)
  effects = involved.map(entry => entry.effect)
  rank = if effects.has(:deletes) or effects.has(:sends) {
    0
  } else if effects.has(:edits) {
    1
  } else {
    2
  }

  (rank, distance, positions)
}

// Every group of commands that are active together, however far apart they are.
fn model_findings(entries: [Entry], prices: Prices) -> List<Finding> {
  var groups = List<List<Int>>()
  for a in 0..entries.size {
    for b in a + 1..entries.size { groups.push([a, b]) }
    for b in 0..entries.size {
      for c in 0..entries.size {
        if b != a and c != a { groups.push([a, b, c]) }
      }
    }
  }

  groups.filter_map(positions => model_finding(entries, positions, prices)).sorted()
}

test "finds and ranks just what trying every combination does" (
  entries: Entries,
  limit: Limit,
  prices: Prices,
) {
  set_time_limit(120s)
  expected = model_findings(entries, prices)
  expect findings(entries, limit, prices) == expected.filter(finding => finding.1 <= limit)
}

// The search gives up on a phrase as soon as it can, so it's likeliest to miss a collision that's
// just at the limit. Generated limits seldom land there.
fn expect_each_at_its_distance(entries: [Entry], prices: Prices) {
  expected = model_findings(entries, prices)
  for limit in Set.of(expected.flat_map(finding => [finding.1, max(finding.1 - 1, 0)])) {
    expect findings(entries, limit, prices) == expected.filter(finding => finding.1 <= limit)
  }
}

test "finds each collision at its own distance, and not a hundredth below" (
  entries: [Entry; 3],
  prices: Prices,
) {
  set_time_limit(120s)
  expect_each_at_its_distance(entries, prices)
}

test "finds each collision among long phrases that have many pronunciations" (seed: u64) {
  set_time_limit(120s)
  var rng = random.new(seed)
  entries = List.filled_by(3, _ => {
    Entry { words: model.draw_phrase(edit rng), place: :anywhere, effect: :harmless }
  })

  expect_each_at_its_distance(entries, model.draw_prices(edit rng))
}

test "a mistake that costs nothing doesn't hide a collision, even at a limit of zero" {
  entries = [
    Entry { words: [[[:m]], [[:m]]], place: :anywhere, effect: :harmless },
    Entry { words: [[[:t, :t]], [[:t]], [[:n]]], place: :anywhere, effect: :harmless },
    Entry { words: [[[:t]]], place: :anywhere, effect: :harmless },
  ]
  expect findings(entries, 0, Prices { m_n: 0, t: 0 }) == [(2, 0, [0, 1, 1])]
  expect findings(entries, 0, Prices { m_n: 0, m: 0, t: 0 }).has((2, 0, [0, 2]))
}

test "a distant collision that could delete or send comes before an exact harmless one" {
  entries = [
    Entry { words: [[[:t, :n]]], place: :anywhere, effect: :harmless },
    Entry { words: [[[:t, :n]]], place: :anywhere, effect: :harmless },
    Entry { words: [[[:m, :m, :m]]], place: :anywhere, effect: :harmless },
    Entry { words: [[[:m, :m, :n]]], place: :anywhere, effect: each(:deletes, :sends) },
  ]
  expect findings(entries, 30) == [(0, 30, [2, 3]), (2, 0, [0, 1])]
  expect findings(entries, 29) == [(2, 0, [0, 1])]
}

test "a pair needs one application that has all three commands" {
  var entries = [
    Entry { words: [[[:m, :t]]], place: :not_shell, effect: :harmless },
    Entry { words: [[[:m]]], place: :not_mail, effect: :harmless },
    Entry { words: [[[:t]]], place: :not_editor, effect: :deletes },
  ]
  expect findings(entries, 0) == []
  entries[2].place = :editor
  expect findings(entries, 0) == [(0, 0, [0, 1, 2])]
}

test "a pair may be one command twice, and may break inside a word's second pronunciation" {
  entries = [
    Entry { words: [[[:m]], [[:n, :n, :n], [:t, :m, :t]]], place: :anywhere, effect: :edits },
    Entry { words: [[[:m, :t]]], place: :anywhere, effect: :harmless },
  ]
  expect findings(entries, 0) == [(1, 0, [0, 1, 1])]
}
