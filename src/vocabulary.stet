// Sorts the commands into those whose sounds are known and those that can't be checked.
import ./commands { Command }
import ./lattices { Lattice }
import ./lexicon { Lexicon, Word }

pub data Spoken { command: Command, words: List<Word>, lattice: Lattice }

pub data Unchecked { command: Command, unknown_words: List<Text> }

pub data Vocabulary { spoken: List<Spoken> = [], unchecked: List<Unchecked> = [] }

pub fn pronounce(commands: [Command], lexicon: Lexicon) -> Vocabulary {
  var vocabulary = Vocabulary {}
  for command in commands {
    if lexicon.pronounce(command.phrase) is some(words) {
      vocabulary.spoken.push(Spoken { command, words, lattice: Lattice.of_words(words) })
    } else {
      unknown_words = command.phrase.filter(word => not lexicon.entries.has(word))
      vocabulary.unchecked.push(Unchecked { command, unknown_words })
    }
  }

  vocabulary
}
