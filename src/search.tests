import random
import ./costs { Hundredths }
import ./model { Entry, Finding, Prices, sample_prices }
import ./sounds { Alphabet }
import ./vocabulary { spoken_of }

type Entries = List<Entry> where it.size <= 6
type Limit = Int where 0 <= it <= 300

// Writes the entries out as the lines of the three files, and searches those.
fn findings(entries: [Entry], limit: Int, prices: Prices = sample_prices) -> List<Finding> {
  var alphabet = Alphabet.new(), costs = Costs.new(), list = "", words = ""
  for line in prices.file().lines() { costs.add_line(line, edit alphabet) }
  for at, entry in entries {
    var phrase = ""
    for position, ways in entry.words {
      spelling = "word-{at}-{position}"
      phrase.add(" {spelling}")
      for way in ways {
        words.add("{spelling} {way.map(phone => phone.name).join(" ")}\n")
      }
    }

    list.add("{phrase} | {entry.place.written} | {entry.effect.name}\n")
  }

  spoken = spoken_of(list, words, edit alphabet)
  find_collisions(spoken, costs, Distance(Hundredths.units(limit))).map(collision => {
    positions = collision.line_numbers().map(number => number - 1)
    Finding { rank: Int(collision.damage()), hundredths: collision.distance.units, positions }
  })
}

test "the search finds and ranks just what trying every combination does" (
  entries: Entries,
  limit: Limit,
  prices: Prices,
) {
  set_time_limit(120s)
  expected = model.findings(entries, prices)
  expect findings(entries, limit, prices) == expected.filter(finding => finding.hundredths <= limit)
}

// The search gives up on a phrase as soon as it can, so it's likeliest to miss a collision that's
// just at the limit. Generated limits seldom land there.
fn expect_each_at_its_distance(entries: [Entry], prices: Prices) {
  expected = model.findings(entries, prices)
  for limit in Set.of(expected.flat_map(finding => [
    finding.hundredths,
    max(finding.hundredths - 1, 0),
  ])) {
    expect findings(entries, limit, prices)
      == expected.filter(finding => finding.hundredths <= limit)
  }
}

test "the search finds each collision at its own distance, and not a hundredth below" (
  entries: [Entry; 3],
  prices: Prices,
) {
  set_time_limit(120s)
  expect_each_at_its_distance(entries, prices)
}

test "the search finds each collision among long phrases that have many pronunciations" (
  seed: u64,
) {
  set_time_limit(120s)
  var rng = random.new(seed)
  entries = List.filled_by(3, _ => {
    Entry { words: model.draw_phrase(edit rng), place: :anywhere, effect: :harmless }
  })

  expect_each_at_its_distance(entries, model.draw_prices(edit rng))
}

test "a mistake that costs nothing doesn't hide a collision, even at a limit of zero" {
  entries = [
    Entry { words: [[[:m]], [[:m]]], place: :anywhere, effect: :harmless },
    Entry { words: [[[:t, :t]], [[:t]], [[:n]]], place: :anywhere, effect: :harmless },
    Entry { words: [[[:t]]], place: :anywhere, effect: :harmless },
  ]
  expect findings(entries, 0, Prices { m_n: 0, t: 0 })
    == [Finding { rank: 2, hundredths: 0, positions: [0, 1, 1] }]
  expect findings(entries, 0, Prices { m_n: 0, m: 0, t: 0 })
    .has(Finding { rank: 2, hundredths: 0, positions: [0, 2] })
}

test "a distant collision that could delete or send comes before an exact harmless one" {
  entries = [
    Entry { words: [[[:t, :n]]], place: :anywhere, effect: :harmless },
    Entry { words: [[[:t, :n]]], place: :anywhere, effect: :harmless },
    Entry { words: [[[:m, :m, :m]]], place: :anywhere, effect: :harmless },
    Entry { words: [[[:m, :m, :n]]], place: :anywhere, effect: each(:deletes, :sends) },
  ]
  expect findings(entries, 30) == [
    Finding { rank: 0, hundredths: 30, positions: [2, 3] },
    Finding { rank: 2, hundredths: 0, positions: [0, 1] },
  ]
  expect findings(entries, 29) == [Finding { rank: 2, hundredths: 0, positions: [0, 1] }]
}

test "a pair needs one application that has all three commands" {
  var entries = [
    Entry { words: [[[:m, :t]]], place: :not_shell, effect: :harmless },
    Entry { words: [[[:m]]], place: :not_mail, effect: :harmless },
    Entry { words: [[[:t]]], place: :not_editor, effect: :deletes },
  ]
  expect findings(entries, 0) == []
  entries[2].place = :editor
  expect findings(entries, 0) == [Finding { rank: 0, hundredths: 0, positions: [0, 1, 2] }]
}

test "a pair may be one command twice, and may break inside a word's second pronunciation" {
  entries = [
    Entry { words: [[[:m]], [[:n, :n, :n], [:t, :m, :t]]], place: :anywhere, effect: :edits },
    Entry { words: [[[:m, :t]]], place: :anywhere, effect: :harmless },
  ]
  expect findings(entries, 0) == [Finding { rank: 1, hundredths: 0, positions: [0, 1, 1] }]
}

test "phrases that many applications repeat aren't joined across applications" {
  var alphabet = Alphabet.new(), list = ""
  for application in 0..20 {
    for phrase in ["go up", "go", "up"] { list.add("{phrase} | app{application} | harmless\n") }
  }

  spoken = spoken_of(list, "go G OW\nup AH P", edit alphabet)
  forward = spoken.map(one => one.lattice)
  backward = forward.map(lattice => lattice.reversed())
  expect candidates(0, spoken, forward, backward, Costs.new(), 0).size == 1
}
