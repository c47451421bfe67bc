// Every way to say a phrase, as a graph whose size is the sum of its words' pronunciations. A list
// of the ways would be as large as their product.
import ./lexicon { Pronunciation, Word }
import ./sounds { Sound }

pub data Arc { source: Size, sound: Sound }

// Each path from the first node to the last is one way to say the phrase. Arcs only lead forward.
// Nothing marks where a word ends, so word breaks can't affect a comparison.
pub type Lattice { pub readonly arcs_into: List<List<Arc>> } where arcs_into.size > 0

// `sounds` is one pronunciation of each word in turn, with nothing between them.
pub spec fn is_way_to_say(words: [Word], sounds: [Sound]) -> Bool {
  last = words.last() else return sounds.size == 0
  any pronunciation in last {
    ends_with(sounds, pronunciation)
      and is_way_to_say(words[..words.size - 1], sounds[..sounds.size - pronunciation.size])
  }
}

spec fn ends_with(sounds: [Sound], ending: [Sound]) -> Bool {
  ending.size <= sounds.size and sounds[sounds.size - ending.size..] == ending
}

// A path from the first node to this one has these sounds.
pub spec fn leads_to(arcs_into: [List<Arc>], node: Int, sounds: [Sound]) -> Bool {
  last = sounds.last() else return node == 0
  0 <= node < arcs_into.size and any arc in arcs_into[node] {
    arc.sound == last and leads_to(arcs_into, arc.source, sounds[..sounds.size - 1])
  }
}

pub spec fn Lattice.has_path(self, sounds: [Sound]) -> Bool {
  leads_to(@arcs_into, @arcs_into.size - 1, sounds)
}

pub fn Lattice.of_words(words: [Word]) -> Lattice {
  claim every sounds: [Sound] {
    if is_way_to_say(words, sounds) { result.has_path(sounds) }
  }

  var arcs_into: List<List<Arc>> = [[]]
  for word in words { add_word(edit arcs_into, word) }
  Lattice { arcs_into }
}

pub fn Lattice.last_node(self) -> Size { @arcs_into.size - 1 }

// Whether an arc leads from `low` or before it to a node after `high`.
pub fn Lattice.has_arc_across(self, low: Size, high: Size) -> Bool {
  @arcs_into[high + 1..].any(arcs => arcs.any(arc => arc.source <= low))
}

// The phrase played backward. Node n becomes node `last_node() - n`.
pub fn Lattice.reversed(self) -> Lattice {
  last = @last_node()
  var arcs_into = List.filled(last + 1, List<Arc>())
  for node, arcs in @arcs_into {
    for arc in arcs {
      arcs_into[last - arc.source].push(Arc { source: last - node, sound: arc.sound })
    }
  }

  Lattice { arcs_into }
}

// A word's pronunciations branch from the last node, and meet again at a new last node.
fn add_word(edit arcs_into: List<List<Arc>>, word: Word) {
  require arcs_into.size > 0
  claim arcs_into.size > 0
  claim every sounds: [Sound] {
    every pronunciation in word {
      if continues(old arcs_into, (old arcs_into).size - 1, pronunciation, sounds) {
        leads_to(arcs_into, arcs_into.size - 1, sounds)
      }
    }
  }

  start = arcs_into.size - 1
  var endings = List<Arc>()
  for at, pronunciation in word {
    invariant endings.size == at and keeps_paths(old arcs_into, arcs_into)
    invariant every done in 0..at {
      every sounds: [Sound] {
        if continues(old arcs_into, start, word[done], sounds) {
          ends_in(arcs_into, endings[done], sounds)
        }
      }
    }

    endings.push(add_branch(edit arcs_into, start, pronunciation))
  }

  add_node(edit arcs_into, endings)
}

// Adds a node for each sound but the last, and returns the last one's arc.
fn add_branch(edit arcs_into: List<List<Arc>>, start: Size, branch: Pronunciation) -> Arc {
  claim keeps_paths(old arcs_into, arcs_into)
  claim every sounds: [Sound] {
    if continues(old arcs_into, start, branch, sounds) { ends_in(arcs_into, result, sounds) }
  }

  var arc = Arc { source: start, sound: branch[0] }
  for at in 1..branch.size {
    add_node(edit arcs_into, [arc])
    arc = Arc { source: arcs_into.size - 1, sound: branch[at] }
  }

  arc
}

fn add_node(edit arcs_into: List<List<Arc>>, take arcs: List<Arc>) {
  claim arcs_into.size > 0 and keeps_paths(old arcs_into, arcs_into)
  claim every sounds: [Sound] {
    every arc in old arcs {
      if ends_in(old arcs_into, arc, sounds) { leads_to(arcs_into, arcs_into.size - 1, sounds) }
    }
  }

  arcs_into.push(arcs)
  prove every node: Int {
    every sounds: [Sound] {
      if leads_to(old arcs_into, node, sounds) { leads_to(arcs_into, node, sounds) }
    }
  } by {
    path_survives(old arcs_into, arcs_into, node, sounds)
  }
}

// `sounds` is a path to `start`, and then `ending`.
spec fn continues(arcs_into: [List<Arc>], start: Int, ending: [Sound], sounds: [Sound]) -> Bool {
  ends_with(sounds, ending) and leads_to(arcs_into, start, sounds[..sounds.size - ending.size])
}

// `sounds` is a path to the arc's source, and then the arc.
spec fn ends_in(arcs_into: [List<Arc>], arc: Arc, sounds: [Sound]) -> Bool {
  sounds.last() == arc.sound and leads_to(arcs_into, arc.source, sounds[..sounds.size - 1])
}

spec fn keeps_paths(earlier: [List<Arc>], later: [List<Arc>]) -> Bool {
  every node: Int {
    every sounds: [Sound] {
      if leads_to(earlier, node, sounds) { leads_to(later, node, sounds) }
    }
  }
}

proof fn path_survives(earlier: [List<Arc>], later: [List<Arc>], node: Int, sounds: [Sound]) {
  require earlier.size <= later.size, every at, arcs in earlier { later[at] == arcs }
  claim if leads_to(earlier, node, sounds) { leads_to(later, node, sounds) }
  decreases sounds.size

  if sounds.size > 0 and 0 <= node < earlier.size {
    shorter = sounds[..sounds.size - 1]
    prove every arc in earlier[node] {
      if leads_to(earlier, arc.source, shorter) { leads_to(later, arc.source, shorter) }
    } by {
      path_survives(earlier, later, arc.source, shorter)
    }
  }
}
