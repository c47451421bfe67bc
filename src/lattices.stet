// Every way to say a phrase, as a graph whose size is the sum of its words' pronunciations. A list
// of the ways would be as large as their product.
import ./lexicon { Word }
import ./sounds { Sound }

pub data Arc { source: Size, sound: Sound }

// Each path from the first node to the last is one way to say the phrase. Arcs only lead forward.
// Nothing marks where a word ends, so word breaks can't affect a comparison.
pub type Lattice { pub readonly arcs_into: List<List<Arc>> } where arcs_into.size > 0

pub fn Lattice.of_words(words: [Word]) -> Lattice {
  var arcs_into: List<List<Arc>> = [[]]
  for word in words { add_word(edit arcs_into, word) }
  Lattice { arcs_into }
}

pub fn Lattice.last_node(self) -> Size { @arcs_into.size - 1 }

// Whether an arc leads from `low` or before it to a node after `high`.
pub fn Lattice.has_arc_across(self, low: Size, high: Size) -> Bool {
  @arcs_into[high + 1..].any(arcs => arcs.any(arc => arc.source <= low))
}

// The phrase played backward. Node n becomes node `last_node() - n`.
pub fn Lattice.reversed(self) -> Lattice {
  last = @last_node()
  var arcs_into = List.filled(last + 1, List<Arc>())
  for node, arcs in @arcs_into {
    for arc in arcs {
      arcs_into[last - arc.source].push(Arc { source: last - node, sound: arc.sound })
    }
  }

  Lattice { arcs_into }
}

// A word's pronunciations branch from the last node, and meet again at a new last node.
fn add_word(edit arcs_into: List<List<Arc>>, word: Word) {
  start = arcs_into.size - 1
  var endings = List<Arc>()
  for pronunciation in word {
    var arc = Arc { source: start, sound: pronunciation[0] }
    for sound in pronunciation[1..] {
      arcs_into.push([arc])
      arc = Arc { source: arcs_into.size - 1, sound }
    }

    endings.push(arc)
  }

  arcs_into.push(endings)
}
