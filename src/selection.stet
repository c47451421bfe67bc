// The list that says which of a report's collisions to remember, such as "2,4-6,minor".
import ./collisions { Collision, could_delete_or_send }

pub type Item =
  | numbers(first: Int, last: Int)
  | minor  // every collision that couldn't delete or send anything

pub type Problem = malformed | backward(first: Int, last: Int) | no_such_number(Int)

Problem is Shown {
  fn text(self) -> LogLine {
    match self {
      :malformed =>
        "expected numbers, ranges or minor, with commas between them, as in: 2,4-6,minor"
      :backward(first, last) => "the range {first}-{last} is backward"
      :no_such_number(number) => "the report has no collision {number}"
    }
  }
}

pub fn parse(list: Str) -> List<Item> { list.split(',').map(item => parse_item(item)) }

fn parse_item(text: Str) -> Item {
  if text == "minor" { return :minor }
  (start, end) = text.cut('-')
  first = start.parse_digits(10) else fail Problem.malformed
  last = (end else start).parse_digits(10) else fail Problem.malformed
  if first > last { fail Problem.backward(first, last) }
  :numbers(first, last)
}

pub spec fn is_chosen(number: Int, collision: Collision, items: [Item]) -> Bool {
  (items.has(:minor) and not could_delete_or_send(collision))
    or any item in items { item is :numbers(first, last) and first <= number <= last }
}

// Returns the positions of the chosen collisions, each once and in the report's order.
pub fn choose(items: [Item], shown: [Collision]) -> List<Size> {
  claim fails == any item in items {
    item is :numbers(first, last) and (first < 1 or last > shown.size)
  }

  claim if succeeds {
    result == range_list(0, shown.size).filter(at => is_chosen(at + 1, shown[at], items))
  }

  for item in items {
    :numbers(first, last) = item else continue
    if first < 1 { fail Problem.no_such_number(first) }
    if last > shown.size { fail Problem.no_such_number(last) }
  }

  var chosen = List<Size>()
  for at, collision in shown {
    if items.any(item => item.names(at + 1, collision)) { chosen.push(at) }
  }

  chosen
}

fn Item.names(self, number: Int, collision: Collision) -> Bool {
  match self {
    :numbers(first, last) => first <= number <= last
    :minor => collision.damage() is not :deletes_or_sends
  }
}
