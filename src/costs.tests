fn cost_in(file: Str, said: Str, heard: Str) -> Cost {
  var alphabet = Alphabet.new(), costs = Costs.new()
  for line in file.lines() { costs.add_line(line, edit alphabet) }
  costs.between(alphabet.sound(said), alphabet.sound(heard))
}

const sample = "# nasals\nM N 0.3\n\nt - .5  # often dropped\nAA1 AO1 0\nN M 0.30"

test "a listed cost holds in both directions" {
  expect cost_in(sample, "M", "N") == 0.3 and cost_in(sample, "N", "M") == 0.3
  expect cost_in(sample, "T", "-") == 0.5 and cost_in(sample, "-", "T") == 0.5
  expect cost_in(sample, "AO", "AA") == 0
}

test "a mistake that isn't listed costs 1, and the right sound costs nothing" {
  expect cost_in(sample, "M", each("T", "Z", "-")) == 1
  expect cost_in(sample, "Z", "M") == 1
  expect cost_in(sample, "Z", "Z") == 0
}

test "a line that can't be a cost is refused" {
  expect cost_in(each("M N", "M N NG 0.3"), "M", "N") fails :malformed
  expect cost_in("M N {each("-0.1", "1.01", "0.333", "low")}", "M", "N") fails :bad_cost
  expect cost_in(each("M m 0.3", "AH0 AH1 0.3", "- - 0.3"), "M", "N") fails :same_sound
  expect cost_in("M N 0.3\nN M 0.4", "M", "N") fails :contradiction
  var alphabet = Alphabet.new(), costs = Costs.new()
  expect costs.add_line(concat(["M ", [0xff], " 0.3"]), edit alphabet) fails :not_utf8
}
