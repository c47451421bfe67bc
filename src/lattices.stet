// Every way to say a phrase, as a graph whose size is the sum of its words' pronunciations. A list
// of the ways would be as large as their product.
part proofs/lattices

import ./lexicon { Pronunciation, Word }
import ./sounds { Sound, silence }

pub data Arc { source: Size, sound: Sound }

// Each path from the first node to the last is one way to say the phrase. Arcs only lead forward.
// Nothing marks where a word ends, so word breaks can't affect a comparison.
pub type Lattice { pub readonly arcs_into: List<List<Arc>> } where arcs_into.size > 0
  claim is_well_formed(@arcs_into)

spec fn is_well_formed(arcs_into: [List<Arc>]) -> Bool {
  every node, arcs in arcs_into {
    every arc in arcs { arc.source < node and arc.sound != silence }
  }
}

// `sounds` is one pronunciation of each word in turn, with nothing between them.
pub spec fn is_way_to_say(words: [Word], sounds: [Sound]) -> Bool {
  last = words.last() else return sounds.size == 0
  any pronunciation in last {
    ends_with(sounds, pronunciation)
      and is_way_to_say(words[..words.size - 1], sounds[..sounds.size - pronunciation.size])
  }
}

spec fn ends_with(sounds: [Sound], ending: [Sound]) -> Bool {
  ending.size <= sounds.size and sounds[sounds.size - ending.size..] == ending
}

// A path from the first node to this one has these sounds.
pub spec fn leads_to(arcs_into: [List<Arc>], node: Int, sounds: [Sound]) -> Bool {
  last = sounds.last() else return node == 0
  0 <= node < arcs_into.size and any arc in arcs_into[node] {
    arc.sound == last and leads_to(arcs_into, arc.source, sounds[..sounds.size - 1])
  }
}

// Every node but the first has an arc into it, so some path leads to each.
pub spec fn is_connected(arcs_into: [List<Arc>]) -> Bool {
  every node in 1..arcs_into.size { arcs_into[node].size > 0 }
}

pub spec fn Lattice.has_path(self, sounds: [Sound]) -> Bool {
  leads_to(@arcs_into, @arcs_into.size - 1, sounds)
}

pub fn Lattice.of_words(words: [Word]) -> Lattice {
  claim every sounds: [Sound] { result.has_path(sounds) == is_way_to_say(words, sounds) }
  claim is_connected(result.arcs_into)

  var arcs_into: List<List<Arc>> = [[]]
  for word in words { add_word(edit arcs_into, word) }
  Lattice { arcs_into }
}

pub fn Lattice.last_node(self) -> Size { @arcs_into.size - 1 }

// Whether an arc leads from `low` or before it to a node after `high`.
pub fn Lattice.has_arc_across(self, low: Size, high: Size) -> Bool {
  claim result == any node in high + 1..@arcs_into.size {
    any arc in @arcs_into[node] { arc.source <= low }
  }

  @arcs_into[high + 1..].any(arcs => arcs.any(arc => arc.source <= low))
}

// The phrase played backward. Node n becomes node `last_node() - n`.
pub fn Lattice.reversed(self) -> Lattice {
  claim mirrors(result, self)

  last = @last_node()
  var arcs_into = List.filled(last + 1, List<Arc>())
  for node, arcs in @arcs_into {
    for arc in arcs {
      arcs_into[last - arc.source].push(Arc { source: last - node, sound: arc.sound })
    }
  }

  Lattice { arcs_into }
}

// `backward` has each arc of `forward`, turned round.
pub spec fn mirrors(backward: Lattice, forward: Lattice) -> Bool {
  backward.arcs_into.size == forward.arcs_into.size
    and every node, arcs in forward.arcs_into { has_mirrored(backward.arcs_into, node, arcs) }
}

spec fn has_mirrored(backward: [List<Arc>], node: Int, arcs: [Arc]) -> Bool {
  last = backward.size - 1
  every arc in arcs {
    arc.source <= last and any mirrored in backward[last - arc.source] {
      mirrored.source == last - node and mirrored.sound == arc.sound
    }
  }
}

// A word's pronunciations branch from the last node, and meet again at a new last node.
fn add_word(edit arcs_into: List<List<Arc>>, word: Word) {
  require arcs_into.size > 0
  proved require is_well_formed(arcs_into)
  claim arcs_into.size > 0 and is_well_formed(arcs_into)
  claim if is_connected(old arcs_into) { is_connected(arcs_into) }
  claim every sounds: [Sound] {
    leads_to(arcs_into, arcs_into.size - 1, sounds) == any pronunciation in word {
      continues(old arcs_into, (old arcs_into).size - 1, pronunciation, sounds)
    }
  }

  start = arcs_into.size - 1
  var endings = List<Arc>()
  for at, pronunciation in word {
    invariant endings.size == at and keeps_paths(old arcs_into, arcs_into)
    invariant every arc in endings { arc.source < arcs_into.size and arc.sound != silence }
    invariant every done in 0..at {
      every sounds: [Sound] {
        ends_in(arcs_into, endings[done], sounds)
          == continues(old arcs_into, start, word[done], sounds)
      }
    }

    endings.push(add_branch(edit arcs_into, start, pronunciation))
  }

  add_node(edit arcs_into, endings)
}

// Adds a node for each sound but the last, and returns the last one's arc.
fn add_branch(edit arcs_into: List<List<Arc>>, start: Size, branch: Pronunciation) -> Arc {
  proved require is_well_formed(arcs_into), start < arcs_into.size
  claim is_well_formed(arcs_into) and keeps_paths(old arcs_into, arcs_into)
  claim if is_connected(old arcs_into) { is_connected(arcs_into) }
  claim result.source < arcs_into.size and result.sound != silence
  claim every sounds: [Sound] {
    ends_in(arcs_into, result, sounds) == continues(old arcs_into, start, branch, sounds)
  }

  var arc = Arc { source: start, sound: branch[0] }
  for at in 1..branch.size {
    add_node(edit arcs_into, [arc])
    arc = Arc { source: arcs_into.size - 1, sound: branch[at] }
  }

  arc
}

fn add_node(edit arcs_into: List<List<Arc>>, take arcs: List<Arc>) {
  proved require is_well_formed(arcs_into), arcs.size > 0
  proved require every arc in arcs { arc.source < arcs_into.size and arc.sound != silence }
  claim arcs_into.size == (old arcs_into).size + 1
  claim is_well_formed(arcs_into) and keeps_paths(old arcs_into, arcs_into)
  claim if is_connected(old arcs_into) { is_connected(arcs_into) }
  claim every sounds: [Sound] {
    leads_to(arcs_into, arcs_into.size - 1, sounds)
      == any arc in old arcs { ends_in(old arcs_into, arc, sounds) }
  }

  arcs_into.push(arcs)
}

// `sounds` is a path to `start`, and then `ending`.
spec fn continues(arcs_into: [List<Arc>], start: Int, ending: [Sound], sounds: [Sound]) -> Bool {
  ends_with(sounds, ending) and leads_to(arcs_into, start, sounds[..sounds.size - ending.size])
}

// `sounds` is a path to the arc's source, and then the arc.
spec fn ends_in(arcs_into: [List<Arc>], arc: Arc, sounds: [Sound]) -> Bool {
  sounds.last() == arc.sound and leads_to(arcs_into, arc.source, sounds[..sounds.size - 1])
}

// The earlier nodes neither lose nor gain a path.
spec fn keeps_paths(earlier: [List<Arc>], later: [List<Arc>]) -> Bool {
  earlier.size <= later.size and every node in 0..earlier.size {
    every sounds: [Sound] {
      leads_to(later, node, sounds) == leads_to(earlier, node, sounds)
    }
  }
}
