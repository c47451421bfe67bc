// Facts about the paths through a lattice.
part of lattices

// The node that a path to `node` is at after its first `count` sounds.
pub spec fn node_after(count: Int, lattice: Lattice, node: Int, sounds: [Sound]) -> Int {
  require 0 <= count <= sounds.size and leads_to(lattice.arcs_into, node, sounds)
  claim leads_to(lattice.arcs_into, result, sounds[..count])
  decreases sounds.size

  if count == sounds.size { return node }
  prove sounds[..sounds.size - 1][..count] == sounds[..count]
  node_after(count, lattice, last_arc(lattice, node, sounds).source, sounds[..sounds.size - 1])
}

// A backward path to `node` can go on along the end of a forward path to it.
pub proof fn walks_back(
  forward: Lattice,
  backward: Lattice,
  node: Int,
  sounds: [Sound],
  count: Int,
  so_far: [Sound],
) {
  spec last = forward.last_node()

  require mirrors(backward, forward), 0 <= count <= sounds.size
  require leads_to(forward.arcs_into, node, sounds),
    leads_to(backward.arcs_into, last - node, so_far)

  claim leads_to(
    backward.arcs_into,
    last - node_after(count, forward, node, sounds),
    so_far + sounds[count..].reversed(),
  )

  decreases sounds.size

  if count < sounds.size {
    arc = last_arc(forward, node, sounds)
    shorter = sounds[..sounds.size - 1]
    longer = so_far + [arc.sound]
    walks_back(forward, backward, arc.source, shorter, count, longer)
  }
}

// A way to say two phrases run together is a way to say the first, and then the second.
pub proof fn way_splits(first: [Word], second: [Word], sounds: [Sound]) {
  require is_way_to_say(first + second, sounds)
  claim any cut in 0..=sounds.size {
    is_way_to_say(first, sounds[..cut]) and is_way_to_say(second, sounds[cut..])
  }

  decreases second.size

  if second.last() is some(word) {
    rest = second[..second.size - 1]
    if word.first_where(
      way => ends_with(sounds, way)
        and is_way_to_say(first + rest, sounds[..sounds.size - way.size])
    ) is some(way) {
      shorter = sounds[..sounds.size - way.size]
      way_splits(first, rest, shorter)
    }
  }
}

// The arc by which a path arrives.
pub spec fn last_arc(lattice: Lattice, node: Int, sounds: [Sound]) -> Arc {
  require sounds.size > 0 and leads_to(lattice.arcs_into, node, sounds)
  claim lattice.arcs_into[node].has(result) and ends_in(lattice.arcs_into, result, sounds)

  lattice.arcs_into[node].first_where(arc => ends_in(lattice.arcs_into, arc, sounds))
    else Arc { source: 0, sound: silence }
}

pub proof fn path_is_short(lattice: Lattice, node: Int, sounds: [Sound]) {
  require leads_to(lattice.arcs_into, node, sounds)
  claim sounds.size <= node
  decreases sounds.size

  if sounds.size > 0 {
    shorter = sounds[..sounds.size - 1]
    prove every arc in lattice.arcs_into[node] {
      if leads_to(lattice.arcs_into, arc.source, shorter) { shorter.size <= arc.source }
    } by {
      path_is_short(lattice, arc.source, shorter)
    }
  }
}
