// Finds every collision among a list of commands.
//
// Trying each command against each pair would take cubic time. But an alignment with a pair passes
// some node of the command as one half ends and the other begins. So it's enough to find which
// commands sound like a beginning of it and which like an ending, and to join those that meet.
part proofs/search

import parallel
import ./alignment
import ./collisions { Collision, are_within, can_be_active_together, have_same_sounds }
import ./costs { Costs, Distance }
import ./lattices { Lattice, is_way_to_say, leads_to, mirrors }
import ./mistakes { edit_distance }
import ./sounds { Sound }
import ./vocabulary { Spoken }

// The command at `index` sounds like a part of another. `distances` has an item for each node of
// that other command, at which the part could be cut off.
type Part { index: Size, distances: List<Distance> }

// The command at `at` is compared with each later one, and with each pair of others. A pair may be
// one command twice.
pub spec fn is_compared(at: Int, others: [Size], count: Int) -> Bool {
  0 <= at < count and match others {
    [later] => at < later < count
    [first, second] => first < count and second < count and first != at and second != at
    else => false
  }
}

pub spec fn pick(spoken: [Spoken], indexes: [Size]) -> [read Spoken] {
  require every index in indexes { index < spoken.size }

  indexes.map(index => spoken[index])
}

pub spec fn is_about(collision: Collision, spoken: [Spoken], at: Int, others: [Size]) -> Bool {
  is_compared(at, others, spoken.size)
    and collision.command == spoken[at]
    and collision.sounds_like == pick(spoken, others)
}

// They're active together, and can be said so that they're within the limit.
pub spec fn collide(
  spoken: [Spoken],
  at: Int,
  others: [Size],
  costs: Costs,
  limit: Distance,
) -> Bool {
  is_compared(at, others, spoken.size)
    and can_be_active_together(spoken[at], pick(spoken, others))
    and are_within(limit.units, spoken[at], pick(spoken, others), costs)
}

pub spec fn is_found(found: [Collision], spoken: [Spoken], at: Int, others: [Size]) -> Bool {
  any collision in found { is_about(collision, spoken, at, others) }
}

pub spec fn is_genuine(
  collision: Collision,
  spoken: [Spoken],
  costs: Costs,
  limit: Distance,
) -> Bool {
  collision.distance <= limit and collision.has_true_distance(costs) and any at in 0..spoken.size {
    any others: [Size] { is_about(collision, spoken, at, others) }
  }
}

// Comparing a command with only the later ones loses nothing.
pub proof fn earlier_is_covered(
  spoken: [Spoken],
  earlier: Size,
  later: Size,
  costs: Costs,
  limit: Distance,
) {
  require earlier < later < spoken.size
  require can_be_active_together(spoken[later], pick(spoken, [earlier]))
  require are_within(limit.units, spoken[later], pick(spoken, [earlier]), costs)
  claim collide(spoken, earlier, [later], costs, limit)

  prove collisions.words_of(pick(spoken, [earlier])) == spoken[earlier].words
  prove every ours: [Sound] {
    every theirs: [Sound] {
      edit_distance(ours, theirs, costs) == edit_distance(theirs, ours, costs)
    }
  } by {
    mistakes.direction_is_ignored(ours, theirs, costs)
  }
}

// Returns them in order of rank.
pub fn find_collisions(spoken: [Spoken], costs: Costs, limit: Distance) -> List<Collision> {
  from spoken
  claim collisions.has_dangerous_first(result) and collisions.is_ranked(result)

  // No collision within the limit is left out, however its words are pronounced.
  claim every at in 0..spoken.size {
    every others: [Size] {
      if collide(spoken, at, others, costs, limit) { is_found(result, spoken, at, others) }
    }
  }

  // Identical sounds are always found, at a distance of zero, whatever the costs and the limit.
  claim every at, command in spoken {
    every others: [Size] {
      if is_compared(at, others, spoken.size)
          and can_be_active_together(command, pick(spoken, others))
          and have_same_sounds(command, pick(spoken, others)) {
        any collision in result {
          is_about(collision, spoken, at, others) and collision.distance == 0
        }
      }
    }
  } by {
    prove every sounds: [Sound] { edit_distance(sounds, sounds, costs) == 0 } by {
      mistakes.same_sounds_cost_nothing(sounds, costs)
    }

    prove are_within(0, command, pick(spoken, others), costs)
    prove collide(spoken, at, others, costs, limit)
  }

  // Nothing else is found, and each distance is right.
  claim every collision in result { is_genuine(collision, spoken, costs, limit) }

  forward = spoken.map(one => one.lattice)
  backward = forward.map(lattice => lattice.reversed())
  close =
    parallel.filled_by(spoken.size, at => candidates(at, spoken, forward, backward, costs, limit))
  var found = confirm(close, spoken, costs, limit)
  collisions.rank(edit found)
  found
}

// Compares the command at each position with the candidates that `close` lists there.
fn confirm(
  close: [List<List<Size>>],
  spoken: [Spoken],
  costs: Costs,
  limit: Distance,
) -> List<Collision> {
  from spoken
  proved require close.size == spoken.size
  proved require every at, listed in close {
    every others in listed { is_compared(at, others, spoken.size) }
  }

  // Applications often repeat each other's phrases. Candidates that mixed them would fill memory.
  proved require every at, listed in close {
    every others in listed { can_be_active_together(spoken[at], pick(spoken, others)) }
  }

  claim every at, listed in close { has_each(result, listed, spoken, at, costs, limit) }
  claim every collision in result { is_genuine(collision, spoken, costs, limit) }

  var found = List<Collision>()
  for at, command in spoken {
    for position, indexes in close[at] {
      invariant every done in 0..at { has_each(found, close[done], spoken, done, costs, limit) }
      invariant has_each(found, close[at][..position], spoken, at, costs, limit)
      invariant every collision in found { is_genuine(collision, spoken, costs, limit) }

      others = commands_at(indexes, spoken)
      if collisions.between(command, others, costs, limit) is some(collision) {
        found.push(collision)
      }
    }
  }

  found
}

fn commands_at(indexes: [Size], spoken: [Spoken]) -> List<read Spoken> {
  from spoken
  proved require every index in indexes { index < spoken.size }
  claim result == pick(spoken, indexes)

  var picked = List<read Spoken>()
  for index in indexes { picked.push(spoken[index]) }
  picked
}

fn share_an_application(at: Size, others: [Size], spoken: [Spoken]) -> Bool {
  proved require at < spoken.size and every index in others { index < spoken.size }
  claim result == can_be_active_together(spoken[at], pick(spoken, others))

  collisions.common_scope(spoken[at], commands_at(others, spoken)) is not none
}

// A command's rivals are the others that share an application with it.
fn rivals_of(at: Size, spoken: [Spoken]) -> List<Size> {
  proved require at < spoken.size
  claim every index in result { index < spoken.size and index != at }
  claim every index in 0..spoken.size {
    if index != at and can_be_active_together(spoken[at], pick(spoken, [index])) {
      result.has(index)
    }
  }

  var rivals = List<Size>()
  for index in 0..spoken.size {
    if index != at and share_an_application(at, [index], spoken) { rivals.push(index) }
  }

  rivals
}

// Lists the later commands, and the pairs of any others, that could collide with the one at `at`.
fn candidates(
  at: Size,
  spoken: [Spoken],
  forward: [Lattice],
  backward: [Lattice],
  costs: Costs,
  limit: Distance,
) -> List<List<Size>> {
  proved require at < spoken.size and forward.size == spoken.size and backward.size == spoken.size
  proved require every index, lattice in forward {
    lattice == spoken[index].lattice and mirrors(backward[index], lattice)
  }

  claim every others in result {
    is_compared(at, others, spoken.size)
      and can_be_active_together(spoken[at], pick(spoken, others))
  }

  claim every others: [Size] {
    if collide(spoken, at, others, costs, limit) { result.has(others) }
  }

  rivals = rivals_of(at, spoken)
  alike = alike_in_sound(at, rivals, forward, backward, costs, limit)
  prove every others: [Size] {
    if collide(spoken, at, others, costs, limit) { alike.has(others) }
  } by {
    lattices_are_close(spoken, at, others, costs, limit)
    each_is_a_rival(spoken, at, others)
    prove every index in others { rivals.has(index) }
  }

  // Two rivals may each share a different application with the command.
  var kept = List<List<Size>>()
  for others in alike {
    if share_an_application(at, others, spoken) { kept.push(others) }
  }

  kept
}

// Lists the later rivals, and the pairs of any rivals, that sound like the command at `at`.
fn alike_in_sound(
  at: Size,
  rivals: [Size],
  forward: [Lattice],
  backward: [Lattice],
  costs: Costs,
  limit: Distance,
) -> List<List<Size>> {
  proved require at < forward.size and backward.size == forward.size
  proved require every index, lattice in forward { mirrors(backward[index], lattice) }
  proved require every index in rivals { index < forward.size and index != at }
  claim every others in result { is_compared(at, others, forward.size) }
  claim every later in at + 1..forward.size {
    if rivals.has(later) and is_close(forward[at], forward[later], costs, limit) {
      result.has([later])
    }
  }

  claim every first in 0..forward.size {
    every second in 0..forward.size {
      if rivals.has(first)
          and rivals.has(second)
          and is_close_to_pair(forward[at], forward[first], forward[second], costs, limit) {
        result.has([first, second])
      }
    }
  }

  beginnings = beginnings_of(at, rivals, forward, costs, limit)
  endings = endings_of(at, rivals, backward, costs, limit)
  proof singles_are_beginnings(at, rivals, forward, beginnings, costs, limit)
  proof pairs_meet(at, rivals, forward, backward, beginnings, endings, costs, limit)
  join(at, beginnings, endings, forward[at].last_node(), limit)
}

// Lists each later beginning that takes up the whole command, and each that an ending completes.
fn join(
  at: Size,
  beginnings: [Part],
  endings: [Part],
  last_node: Size,
  limit: Distance,
) -> List<List<Size>> {
  proved require every part in beginnings { part.distances.size == last_node + 1 }
  proved require every part in endings { part.distances.size == last_node + 1 }
  claim every first in beginnings {
    (if first.index > at and first.distances[last_node] <= limit { result.has([first.index]) })
      and every second in endings {
        if meet(first, second, limit) { result.has([first.index, second.index]) }
      }
  }

  claim every others in result {
    any first in beginnings {
      (others == [first.index] and first.index > at)
        or any second in endings { others == [first.index, second.index] }
    }
  }

  var close = List<List<Size>>()
  for first in beginnings {
    if first.index > at and first.distances[last_node] <= limit { close.push([first.index]) }
    for second in endings {
      if meet_within(first, second, limit) { close.push([first.index, second.index]) }
    }
  }

  close
}

fn beginnings_of(
  at: Size,
  rivals: [Size],
  phrases: [Lattice],
  costs: Costs,
  limit: Distance,
) -> List<Part> {
  proved require at < phrases.size
    and every index in rivals { index < phrases.size and index != at }
  claim are_parts_of(at, phrases, result)
    and has_all_beginnings(at, rivals, phrases, result, costs, limit)

  var parts = List<Part>()
  for index in rivals {
    phrase = phrases[index]
    distances = alignment.distances_to_beginnings(phrase, phrases[at], costs, limit) else continue
    parts.push(Part { index, distances })
  }

  parts
}

// An ending is a beginning of the command played backward.
fn endings_of(
  at: Size,
  rivals: [Size],
  backward: [Lattice],
  costs: Costs,
  limit: Distance,
) -> List<Part> {
  proved require at < backward.size
    and every index in rivals { index < backward.size and index != at }
  claim are_parts_of(at, backward, result)
    and has_all_endings(at, rivals, backward, result, costs, limit)

  var endings = beginnings_of(at, rivals, backward, costs, limit)
  spec beginnings = endings
  for edit ending in endings { ending.distances.reverse() }
  prove endings.size == beginnings.size and every k, ending in endings {
    ending.index == beginnings[k].index and ending.distances == beginnings[k].distances.reversed()
  }

  prove every index in 0..backward.size {
    every node in 0..backward[at].arcs_into.size {
      every most: Int {
        if has_part(beginnings, index, node, most) {
          has_part(endings, index, backward[at].last_node() - node, most)
        }
      }
    }
  }

  endings
}

fn meet_within(beginning: Part, ending: Part, limit: Distance) -> Bool {
  proved require beginning.distances.size == ending.distances.size
  claim result == meet(beginning, ending, limit)

  for node, distance in beginning.distances {
    if distance + ending.distances[node] <= limit { return true }
  }

  false
}
