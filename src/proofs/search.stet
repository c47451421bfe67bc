// Why joining beginnings to endings finds every collision.
part of search

spec fn is_close(command: Lattice, other: Lattice, costs: Costs, limit: Distance) -> Bool {
  any ours: [Sound] {
    any theirs: [Sound] {
      command.has_path(ours)
        and other.has_path(theirs)
        and edit_distance(ours, theirs, costs) <= limit.units
    }
  }
}

spec fn is_close_to_pair(
  command: Lattice,
  first: Lattice,
  second: Lattice,
  costs: Costs,
  limit: Distance,
) -> Bool {
  any ours: [Sound] {
    any front: [Sound] {
      any back: [Sound] {
        command.has_path(ours)
          and first.has_path(front)
          and second.has_path(back)
          and edit_distance(ours, front + back, costs) <= limit.units
      }
    }
  }
}

spec fn meet(beginning: Part, ending: Part, limit: Distance) -> Bool {
  any node, distance in beginning.distances {
    node < ending.distances.size and distance.units + ending.distances[node].units <= limit.units
  }
}

spec fn are_parts_of(at: Size, phrases: [Lattice], parts: [Part]) -> Bool {
  at < phrases.size and every part in parts {
    part.index < phrases.size
      and part.index != at
      and part.distances.size == phrases[at].arcs_into.size
  }
}

// The command at `index` is among the parts, and is at most this far off when it's cut at `node`.
spec fn has_part(parts: [Part], index: Int, node: Int, hundredths: Int) -> Bool {
  any part in parts {
    part.index == index
      and 0 <= node < part.distances.size
      and part.distances[node].units <= hundredths
  }
}

spec fn has_all_beginnings(
  at: Size,
  rivals: [Size],
  phrases: [Lattice],
  parts: [Part],
  costs: Costs,
  limit: Distance,
) -> Bool {
  at < phrases.size and every index, phrase in phrases {
    every node in 0..phrases[at].arcs_into.size {
      every theirs: [Sound] {
        every ours: [Sound] {
          if rivals.has(index)
              and phrase.has_path(theirs)
              and leads_to(phrases[at].arcs_into, node, ours)
              and edit_distance(theirs, ours, costs) <= limit.units {
            has_part(parts, index, node, edit_distance(theirs, ours, costs))
          }
        }
      }
    }
  }
}

spec fn has_all_endings(
  at: Size,
  rivals: [Size],
  backward: [Lattice],
  parts: [Part],
  costs: Costs,
  limit: Distance,
) -> Bool {
  at < backward.size and every index, phrase in backward {
    every node in 0..backward[at].arcs_into.size {
      every theirs: [Sound] {
        every ours: [Sound] {
          if rivals.has(index)
              and phrase.has_path(theirs)
              and leads_to(backward[at].arcs_into, node, ours)
              and edit_distance(theirs, ours, costs) <= limit.units {
            has_part(
              parts,
              index,
              backward[at].last_node() - node,
              edit_distance(theirs, ours, costs),
            )
          }
        }
      }
    }
  }
}

proof fn singles_are_beginnings(
  at: Size,
  rivals: [Size],
  forward: [Lattice],
  beginnings: [Part],
  costs: Costs,
  limit: Distance,
) {
  require has_all_beginnings(at, rivals, forward, beginnings, costs, limit)
  claim every later in at + 1..forward.size {
    if rivals.has(later) and is_close(forward[at], forward[later], costs, limit) {
      has_part(beginnings, later, forward[at].last_node(), limit.units)
    }
  }

  prove every ours: [Sound] {
    every theirs: [Sound] {
      edit_distance(ours, theirs, costs) == edit_distance(theirs, ours, costs)
    }
  } by {
    mistakes.direction_is_ignored(ours, theirs, costs)
  }
}

spec fn have_meeting(
  beginnings: [Part],
  endings: [Part],
  first: Int,
  second: Int,
  limit: Distance,
) -> Bool {
  any beginning in beginnings {
    any ending in endings {
      beginning.index == first and ending.index == second and meet(beginning, ending, limit)
    }
  }
}

proof fn pairs_meet(
  at: Size,
  rivals: [Size],
  forward: [Lattice],
  backward: [Lattice],
  beginnings: [Part],
  endings: [Part],
  costs: Costs,
  limit: Distance,
) {
  require backward.size == forward.size,
    every index, lattice in forward { mirrors(backward[index], lattice) }
  require has_all_beginnings(at, rivals, forward, beginnings, costs, limit)
  require has_all_endings(at, rivals, backward, endings, costs, limit)
  claim every first in 0..forward.size {
    every second in 0..forward.size {
      if rivals.has(first)
          and rivals.has(second)
          and is_close_to_pair(forward[at], forward[first], forward[second], costs, limit) {
        have_meeting(beginnings, endings, first, second, limit)
      }
    }
  } by {
    prove every ours: [Sound] {
      every front: [Sound] {
        every back: [Sound] {
          if forward[at].has_path(ours)
              and forward[first].has_path(front)
              and forward[second].has_path(back)
              and edit_distance(ours, front + back, costs) <= limit.units {
            have_meeting(beginnings, endings, first, second, limit)
          }
        }
      }
    } by {
      last = forward[at].last_node()

      // The first command is heard as a beginning of ours, which leads to some node.
      cut = mistakes.best_cut(ours, front, back, costs)
      mistakes.splits(ours, front, back, costs)
      node = lattices.node_after(cut, forward[at], last, ours)
      prove has_part(beginnings, first, node, edit_distance(front, ours[..cut], costs))

      // Played backward, the second is heard as the rest, which leads back to that node.
      lattices.walks_back(forward[at], backward[at], last, ours, cut, [])
      lattices.walks_back(
        forward[second],
        backward[second],
        forward[second].last_node(),
        back,
        0,
        [],
      )
      mistakes.backward_is_as_close(back, ours[cut..], costs)
      mistakes.direction_is_ignored(ours[cut..], back, costs)
      prove has_part(
        endings,
        second,
        node,
        edit_distance(back.reversed(), ours[cut..].reversed(), costs),
      )
    }
  }
}

spec fn has_each(
  found: [Collision],
  listed: [List<Size>],
  spoken: [Spoken],
  at: Int,
  costs: Costs,
  limit: Distance,
) -> Bool {
  every others in listed {
    if collide(spoken, at, others, costs, limit) { is_found(found, spoken, at, others) }
  }
}

// The search looks at each command's own lattice, while a collision is defined by its words.
proof fn lattices_are_close(
  spoken: [Spoken],
  at: Int,
  others: [Size],
  costs: Costs,
  limit: Distance,
) {
  require collide(spoken, at, others, costs, limit)
  claim if others is [later] {
    is_close(spoken[at].lattice, spoken[later].lattice, costs, limit)
  }

  claim if others is [first, second] {
    is_close_to_pair(
      spoken[at].lattice,
      spoken[first].lattice,
      spoken[second].lattice,
      costs,
      limit,
    )
  }

  if others is [first, second] {
    prove every ours: [Sound] {
      every theirs: [Sound] {
        if is_way_to_say(spoken[at].words, ours)
            and is_way_to_say(spoken[first].words + spoken[second].words, theirs)
            and edit_distance(ours, theirs, costs) <= limit.units {
          is_close_to_pair(
            spoken[at].lattice,
            spoken[first].lattice,
            spoken[second].lattice,
            costs,
            limit,
          )
        }
      }
    } by {
      lattices.way_splits(spoken[first].words, spoken[second].words, theirs)
      prove every cut in 0..=theirs.size { theirs[..cut] + theirs[cut..] == theirs }
    }
  }
}

proof fn each_is_a_rival(spoken: [Spoken], at: Int, others: [Size]) {
  require is_compared(at, others, spoken.size)
  require can_be_active_together(spoken[at], pick(spoken, others))
  claim every index in others { can_be_active_together(spoken[at], pick(spoken, [index])) }
}
