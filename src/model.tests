// A slow and obvious model of how phrases sound, for other tests to compare with. It lists every
// way to say a phrase, and calls none of the program's code.

// With only three sounds, generated phrases often sound alike.
pub type Phone = m | n | t

pub type Way = List<Phone> where 1 <= it.size <= 3
pub type Ways = List<Way> where 1 <= it.size <= 2

// These break the triangle inequality, as a user's costs may: adding an N and hearing it as an M
// would be cheaper than adding the M.
pub const costs_file = "M N 0.3\nT - 0.5\nN - 0.6"

// In hundredths. None stands for silence.
table price(a: Phone?, b: Phone?) -> Int {
  some(:m) | some(:m) => 0
  some(:n) | some(:n) => 0
  some(:t) | some(:t) => 0
  some(:m) | some(:n) => 30
  some(:n) | some(:m) => 30
  some(:t) | none     => 50
  none     | some(:t) => 50
  some(:n) | none     => 60
  none     | some(:n) => 60
  _        | _        => 100
}

pub fn ways_to_say(words: [Ways]) -> List<List<Phone>> {
  if words.is_empty() { return [[]] }
  endings = ways_to_say(words[1..])
  words[0].flat_map(way => endings.map(ending => way + ending))
}

// The textbook's edit distance.
fn edit_distance(a: [Phone], b: [Phone]) -> Int {
  var cells = List.filled(a.size + 1, List.filled(b.size + 1, 0))
  for i in 0..=a.size {
    for j in 0..=b.size {
      if i == 0 and j == 0 { continue }
      var least = Int.max_value()
      if i > 0 { least = min(least, cells[i - 1][j] + price(a[i - 1], none)) }
      if j > 0 { least = min(least, cells[i][j - 1] + price(none, b[j - 1])) }
      if i > 0 and j > 0 {
        least = min(least, cells[i - 1][j - 1] + price(a[i - 1], b[j - 1]))
      }

      cells[i][j] = least
    }
  }

  cells[a.size][b.size]
}

pub fn hundredths_between(said: [Ways], heard: [Ways]) -> Int {
  ways_to_say(said).flat_map(a => ways_to_say(heard).map(b => edit_distance(a, b))).min()
    else panic("every word has a pronunciation")
}
