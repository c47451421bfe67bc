// What it costs to hear one sound as another. The lower the cost, the likelier the mistake.
import unicode
import ./lines
import ./sounds { Alphabet, Sound }

pub type Hundredths = Decimal(2)

// The cost of all the mistakes that it takes to hear one phrase as another.
pub type Distance = Hundredths where it >= 0

// The cost of one mistake.
pub type Cost = Hundredths where 0 <= it <= 1

// The cost of a mistake that the file doesn't list.
const unrelated: Cost = 1

pub type Problem = malformed | bad_cost | same_sound | contradiction

Problem is Shown {
  fn text(self) -> LogLine {
    match self {
      :malformed => "expected two sounds and a cost, as in: M N 0.3"
      :bad_cost => "a cost is a number from 0 to 1, with at most two decimal places"
      :same_sound => "a sound can't be confused with itself"
      :contradiction => "an earlier line gives these sounds a different cost"
    }
  }
}

// `rows[a][b]` is the cost of hearing a as b. A row ends at the last sound that has a cost in it.
type Rows = List<List<Cost?>>

pub type Costs { listed: Rows = [] }
  // A mistake costs the same in both directions, so two commands only have to be compared once.
  claim every a: Sound {
    every b: Sound { listed_cost(@listed, a, b) == listed_cost(@listed, b, a) }
  }

pub fn Costs.new() -> Costs { Costs {} }

// Either sound may be silence, which gives the cost of dropping or adding the other.
pub fn Costs.between(self, said: Sound, heard: Sound) -> Cost {
  claim if said == heard { result == 0 }

  // A mistake is only cheap if a cost was listed for it.
  claim if said != heard { result == (listed_cost(@listed, said, heard) else 1) }

  if said == heard { 0 } else { listed_cost(@listed, said, heard) else unrelated }
}

// Reads a line such as "M N 0.3", or "T - 0.5" for a sound that's easily dropped or added.
pub fn Costs.add_line(edit self, line: [u8], edit alphabet: Alphabet) {
  // A line is only taken if every field but the cost is an accepted sound or a dash.
  claim if succeeds {
    every at, name in unicode.words(lines.content(line)) {
      at == 2 or (old alphabet).accepted.allows(name)
    }
  }

  fields = unicode.words(lines.content(line))
  if fields.is_empty() { return }
  [first, second, number] = fields else fail Problem.malformed
  cost = parse_cost(number) else fail Problem.bad_cost
  a = alphabet.sound(first)
  b = alphabet.sound(second)
  if a == b { fail Problem.same_sound }
  if listed_cost(@listed, a, b) is some(earlier) and earlier != cost { fail Problem.contradiction }
  list(edit @listed, a, b, cost)
  list(edit @listed, b, a, cost)
}

fn parse_cost(text: Str) -> Cost? { Cost.of(try Hundredths.read(text)) }

fn listed_cost(rows: Rows, said: Sound, heard: Sound) -> Cost? {
  row = try rows.get(said)
  try row.get(heard)
}

fn list(edit rows: Rows, said: Sound, heard: Sound, cost: Cost) {
  claim every a: Sound {
    every b: Sound {
      listed_cost(rows, a, b)
        == if a == said and b == heard { some(cost) } else { listed_cost(old rows, a, b) }
    }
  }

  rows.grow_to(said + 1, [])
  rows[said].grow_to(heard + 1, none)
  rows[said][heard] = cost
}
