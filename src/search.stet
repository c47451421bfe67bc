// Finds every collision among a list of commands.
//
// Trying each command against each pair would take cubic time. But an alignment with a pair passes
// some node of the command as one half ends and the other begins. So it's enough to find which
// commands sound like a beginning of it and which like an ending, and to join those that meet.
import parallel
import ./alignment
import ./collisions { Collision }
import ./costs { Costs, Distance }
import ./lattices { Lattice }
import ./vocabulary { Spoken }

// The command at `index` sounds like a part of another. `distances` has an item for each node of
// that other command, at which the part could be cut off.
type Part { index: Size, distances: List<Distance> }

// Returns them in order of rank.
pub fn find_collisions(spoken: [Spoken], costs: Costs, limit: Distance) -> List<Collision> {
  from spoken
  claim collisions.has_dangerous_first(result)

  forward = spoken.map(one => one.lattice)
  backward = forward.map(lattice => lattice.reversed())
  close = parallel.filled_by(spoken.size, at => candidates(at, forward, backward, costs, limit))
  var found = List<Collision>()
  for at, command in spoken {
    for indexes in close[at] {
      var others = List<read Spoken>()
      for index in indexes { others.push(spoken[index]) }
      if collisions.between(command, others, costs, limit) is some(collision) {
        found.push(collision)
      }
    }
  }

  collisions.rank(edit found)
  found
}

// Lists the later commands, and the pairs of any others, that sound like the one at `at`.
fn candidates(
  at: Size,
  forward: [Lattice],
  backward: [Lattice],
  costs: Costs,
  limit: Distance,
) -> List<List<Size>> {
  beginnings = beginnings_of(at, forward, costs, limit)
  var endings = beginnings_of(at, backward, costs, limit)
  for edit ending in endings { ending.distances.reverse() }

  last_node = forward[at].last_node()
  var close = List<List<Size>>()
  for first in beginnings {
    if first.index > at and first.distances[last_node] <= limit { close.push([first.index]) }
    for second in endings {
      if meet_within(first, second, limit) { close.push([first.index, second.index]) }
    }
  }

  close
}

fn beginnings_of(at: Size, phrases: [Lattice], costs: Costs, limit: Distance) -> List<Part> {
  var parts = List<Part>()
  for index, phrase in phrases {
    if index == at { continue }
    distances = alignment.distances_to_beginnings(phrase, phrases[at], costs, limit) else continue
    parts.push(Part { index, distances })
  }

  parts
}

fn meet_within(beginning: Part, ending: Part, limit: Distance) -> Bool {
  for node, distance in beginning.distances {
    if distance + ending.distances[node] <= limit { return true }
  }

  false
}
