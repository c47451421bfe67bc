// A slow and obvious model of how phrases sound and collide, for other tests to compare with. It
// lists every way to say a phrase, and calls none of the program's code.
import random { Rng }
import ./commands { Effect }

// With only three sounds, generated phrases often sound alike.
pub type Phone = m | n | t

pub type Way = List<Phone> where 1 <= it.size <= 3
pub type Ways = List<Way> where 1 <= it.size <= 4

// The model's time grows with the number of ways to say a phrase, so that's limited too.
pub type Phrase = List<Ways> where 1 <= it.size <= 4 and way_count(it) <= 12

// In hundredths.
pub type Price = Int where 0 <= it <= 100

// The price of confusing each two sounds, and of dropping or adding each one. It's none for a
// mistake that the costs don't list.
pub data Prices {
  m_n: Price? = none,
  m_t: Price? = none,
  n_t: Price? = none,
  m: Price? = none,
  n: Price? = none,
  t: Price? = none,
}

// These break the triangle inequality, as a user's costs may: adding an N and hearing it as an M
// would be cheaper than adding the M.
pub const sample_prices = Prices { m_n: 30, t: 50, n: 60 }

pub fn Prices.file(self) -> Text {
  lines = [("M N", @m_n), ("T M", @m_t), ("N T", @n_t), ("M -", @m), ("- N", @n), ("T -", @t)]
  lines.filter_map(((sounds, price)) => "{sounds} {decimal(try price)}\n").join("")
}

pub fn decimal(hundredths: Int) -> Text { "{hundredths / 100}.{(hundredths % 100).zero_pad(2)}" }

// None stands for silence.
pub fn Prices.between(self, a: Phone?, b: Phone?) -> Int {
  listed: Price? = match (a, b) {
    (some(:m), some(:n)) | (some(:n), some(:m)) => @m_n
    (some(:m), some(:t)) | (some(:t), some(:m)) => @m_t
    (some(:n), some(:t)) | (some(:t), some(:n)) => @n_t
    (some(:m), none) | (none, some(:m)) => @m
    (some(:n), none) | (none, some(:n)) => @n
    (some(:t), none) | (none, some(:t)) => @t
    else => 0
  }

  listed else 100
}

// Generated phrases lean so far toward small ones that hardly any has both many words and many
// pronunciations. These have each size about as often.
pub fn draw_phrase(edit rng: Rng) -> Phrase {
  size = 1 + rng.below(4)
  loop {
    words =
      List.filled_by(size, _ => Ways(List.filled_by(1 + rng.below(4), _ => draw_way(edit rng))))
    if Phrase.of(words) is some(phrase) { return phrase }
  }
}

pub fn draw_way(edit rng: Rng) -> Way {
  List.filled_by(1 + rng.below(3), _ => Phone.all[rng.below(Phone.all.size)])
}

pub fn draw_prices(edit rng: Rng) -> Prices {
  drawn = List.filled_by(6, _ => draw_price(edit rng))
  Prices { m_n: drawn[0], m_t: drawn[1], n_t: drawn[2], m: drawn[3], n: drawn[4], t: drawn[5] }
}

fn draw_price(edit rng: Rng) -> Price? {
  match rng.below(6) {
    0 => 0
    1 | 2 => none
    else => Price(rng.below(101))
  }
}

fn way_count(words: [Ways]) -> Int {
  var count = 1
  for ways in words { count *= ways.size }
  count
}

pub fn ways_to_say(words: [Ways]) -> List<List<Phone>> {
  if words.is_empty() { return [[]] }
  endings = ways_to_say(words[1..])
  words[0].flat_map(way => endings.map(ending => way + ending))
}

// The textbook's edit distance.
fn edit_distance(a: [Phone], b: [Phone], prices: Prices) -> Int {
  var cells = List.filled(a.size + 1, List.filled(b.size + 1, 0))
  for i in 0..=a.size {
    for j in 0..=b.size {
      if i == 0 and j == 0 { continue }
      var least = Int.max_value()
      if i > 0 {
        least = min(least, cells[i - 1][j] + prices.between(a[i - 1], none))
      }

      if j > 0 {
        least = min(least, cells[i][j - 1] + prices.between(none, b[j - 1]))
      }

      if i > 0 and j > 0 {
        least = min(least, cells[i - 1][j - 1] + prices.between(a[i - 1], b[j - 1]))
      }

      cells[i][j] = least
    }
  }

  cells[a.size][b.size]
}

pub fn hundredths_between(said: [Ways], heard: [Ways], prices: Prices) -> Int {
  heard_ways = ways_to_say(heard)
  ways_to_say(said).flat_map(a => heard_ways.map(b => edit_distance(a, b, prices))).min()
    else panic("every word has a pronunciation")
}

pub type Application = editor | mail | shell

// Any two of the lists share an application, but the three together don't.
pub table Place | written: Str    | applications: List<Application> {
  anywhere      | "*"             | [:editor, :mail, :shell]
  not_shell     | "editor, mail"  | [:editor, :mail]
  not_mail      | "shell, editor" | [:editor, :shell]
  not_editor    | "mail, shell"   | [:mail, :shell]
  editor        | "editor"        | [:editor]
}

pub data Entry { words: Phrase, place: Place, effect: Effect }

// A collision. These sort in the report's order.
pub data Finding {
  rank: Int,             // as `rank_of` gives it
  hundredths: Int,       // the distance
  positions: List<Int>,  // those of its commands in the list
}

Finding is Ordered

// The first of `positions` is compared with the rest.
fn finding(entries: [Entry], positions: List<Int>, prices: Prices) -> Finding? {
  involved = positions.map(at => entries[at])
  if not Application.all.any(one => involved.all(entry => entry.place.applications.has(one))) {
    return none
  }

  rest = involved[1..].flat_map(entry => entry.words)
  hundredths = hundredths_between(involved[0].words, rest, prices)
  Finding { rank: rank_of(involved.map(entry => entry.effect)), hundredths, positions }
}

pub fn rank_of(effects: [Effect]) -> Int {
  if effects.has(:deletes) or effects.has(:sends) { 0 } else if effects.has(:edits) { 1 } else { 2 }
}

// Every group of commands that are active together, however far apart they are.
pub fn findings(entries: [Entry], prices: Prices) -> List<Finding> {
  var groups = List<List<Int>>()
  for a in 0..entries.size {
    for b in a + 1..entries.size { groups.push([a, b]) }
    for b in 0..entries.size {
      for c in 0..entries.size {
        if b != a and c != a { groups.push([a, b, c]) }
      }
    }
  }

  groups.filter_map(positions => finding(entries, positions, prices)).sorted()
}
