// Sorts the commands into those whose sounds are known and those that can't be checked.
import ./commands { Command }
import ./lattices { Lattice, is_connected, is_way_to_say }
import ./lexicon { Lexicon, Word }
import ./sounds { Sound }

pub type Spoken {
  pub readonly command: Command,
  pub readonly words: List<Word>,
  pub readonly lattice: Lattice,
}
  claim every sounds: [Sound] { @lattice.has_path(sounds) == is_way_to_say(@words, sounds) }
  claim is_connected(@lattice.arcs_into)

pub data Unchecked { command: Command, unknown_words: List<Text> }

pub data Vocabulary { spoken: List<Spoken> = [], unchecked: List<Unchecked> = [] }

spec fn is_listed(command: Command, lexicon: Lexicon) -> Bool {
  every word in command.phrase { lexicon.entries.has(word) }
}

pub fn pronounce(commands: [Command], lexicon: Lexicon) -> Vocabulary {
  // Every command is either compared or listed as unchecked.
  claim result.spoken.map(one => one.command) == commands.filter(one => is_listed(one, lexicon))
  claim result.unchecked.map(one => one.command)
    == commands.filter(one => not is_listed(one, lexicon))

  // No sounds are guessed, and each word that has none is named.
  claim every one in result.spoken {
    one.words.size == one.command.phrase.size
      and every at, word in one.command.phrase { lexicon.entries.get(word) == one.words[at] }
  }

  claim every one in result.unchecked {
    one.unknown_words == one.command.phrase.filter(word => not lexicon.entries.has(word))
  }

  var vocabulary = Vocabulary {}
  for command in commands {
    if lexicon.pronounce(command.phrase) is some(words) {
      vocabulary.spoken.push(Spoken { command, words, lattice: Lattice.of_words(words) })
    } else {
      unknown_words = command.phrase.filter(word => not lexicon.entries.has(word))
      vocabulary.unchecked.push(Unchecked { command, unknown_words })
    }
  }

  vocabulary
}
