import ./lexicon { Pronunciation, Word }
import ./model { Phone, Phrase, Prices, Ways, sample_prices }
import ./sounds { Alphabet }

// Numbers the model's sounds from 1, as `sound_of` does.
fn costs_of(prices: Prices) -> Costs {
  var alphabet = Alphabet.new(), costs = Costs.new()
  for phone in Phone.all { expect alphabet.sound(phone.name) == sound_of(phone) }
  for line in prices.file().lines() { costs.add_line(line, edit alphabet) }
  costs
}

fn sound_of(phone: Phone) -> Sound { Int(phone) + 1 }

fn lattice_of(words: [Ways]) -> Lattice {
  Lattice.of_words(words.map(ways => Word(ways.map(way => Pronunciation(way.map(sound_of))))))
}

fn is_a_way_to_say(words: [Ways], sounds: [Sound]) -> Bool {
  model.ways_to_say(words).any(way => way.map(sound_of) == sounds.filter(it => it != silence))
}

test "the distance is the least over all the ways to say both phrases" (
  said: Phrase,
  heard: Phrase,
  prices: Prices,
) {
  expect distance(lattice_of(said), lattice_of(heard), costs_of(prices)).units
    == model.hundredths_between(said, heard, prices)
}

test "an alignment has a way to say each phrase, and its costs add up to the distance" (
  said: Phrase,
  heard: Phrase,
  prices: Prices,
) {
  columns = align(lattice_of(said), lattice_of(heard), costs_of(prices))
  expect is_a_way_to_say(said, columns.map(column => column.said))
  expect is_a_way_to_say(heard, columns.map(column => column.heard))
  expect columns.sum(column => column.cost.units) == model.hundredths_between(said, heard, prices)
}

// Each sound comes with whether a word begins there.
fn break_into_words(sounds: [(Phone, Bool)]) -> Lattice {
  var words = List<Word>()
  for (phone, begins_word) in sounds {
    if begins_word or words.is_empty() {
      words.push([[sound_of(phone)]])
    } else {
      words[words.size - 1][0].push(sound_of(phone))
    }
  }

  Lattice.of_words(words)
}

test "the same sounds score zero, wherever the word breaks fall" (
  sounds: List<(Phone, Bool, Bool)>,
  prices: Prices,
) {
  said = break_into_words(sounds.map(((phone, begins_word, _)) => (phone, begins_word)))
  heard = break_into_words(sounds.map(((phone, _, begins_word)) => (phone, begins_word)))
  expect distance(said, heard, costs_of(prices)) == 0
}

test "a phrase with 2^60 pronunciations is compared without listing them" {
  either: Ways = [[:m, :t], [:t]]
  one: Ways = [[:n, :t]]
  expect distance(lattice_of([either; 60]), lattice_of([one; 60]), costs_of(sample_prices)) == 18
}
