import ./costs { Costs }
import ./search
import ./sounds { Alphabet }
import ./vocabulary { spoken_of }

expect parse("2,4-6,minor,3-3") == [:numbers(2, 2), :numbers(4, 6), :minor, :numbers(3, 3)]
expect parse("1,6-4") fails :backward(6, 4)

test "a list that isn't numbers, ranges and minor with commas between them is refused" {
  expect parse(each("", ",", "1,", ",1", "1,,2", "1, 2", "1 2", "all", "minor-2")) fails :malformed
  expect parse(each("-", "-1", "1-", "1-2-3", "+1", "1.0", "9".repeat(20))) fails :malformed
}

// The numbers that `list` chooses, in a report that has one collision for each of `effects`.
fn numbers_chosen(list: Str, effects: [Str]) -> List<Int> {
  var alphabet = Alphabet.new(), file = ""
  for at, effect in effects {
    file.add("up | app{at} | harmless\nup | app{at} | {effect}\n")
  }

  spoken = spoken_of(file, "up AH P", edit alphabet)
  choose(parse(list), search.find_collisions(spoken, Costs.new(), 0)).map(at => at + 1)
}

test "each chosen collision comes once, in the report's order" {
  effects = ["deletes", "sends", "sends", "edits", "harmless"]
  expect numbers_chosen("5,1-2,2", effects) == [1, 2, 5]
  expect numbers_chosen("minor", effects) == [4, 5]
  expect numbers_chosen("minor,2,4", effects) == [2, 4, 5]
  expect numbers_chosen("minor", effects[..each(0, 3)]) == []
}

test "a number that the report lacks is refused" {
  effects = ["sends", "edits"]
  expect numbers_chosen(each("0", "0-1"), effects) fails :no_such_number(0)
  expect numbers_chosen(each("3", "1-3", "minor,3"), effects) fails :no_such_number(3)
  expect numbers_chosen("1-{Int.max_value()}", effects) fails :no_such_number(_)
}
