// Why each cell of the table holds the least distance between the sounds that lead to its nodes.
part of alignment

// No path to node i of `said` is closer than `total` to a path to node j of `heard`.
spec fn is_lower_bound(
  total: Int,
  i: Int,
  j: Int,
  said: Lattice,
  heard: Lattice,
  costs: Costs,
) -> Bool {
  every ours: [Sound] {
    every theirs: [Sound] {
      if leads_to(said.arcs_into, i, ours) and leads_to(heard.arcs_into, j, theirs) {
        total <= edit_distance(ours, theirs, costs)
      }
    }
  }
}

// Some two such paths are that close.
spec fn is_reached(
  total: Int,
  i: Int,
  j: Int,
  said: Lattice,
  heard: Lattice,
  costs: Costs,
) -> Bool {
  any ours: [Sound] {
    any theirs: [Sound] {
      leads_to(said.arcs_into, i, ours)
        and leads_to(heard.arcs_into, j, theirs)
        and edit_distance(ours, theirs, costs) <= total
    }
  }
}

spec fn are_connected(said: Lattice, heard: Lattice) -> Bool {
  is_connected(said.arcs_into) and is_connected(heard.arcs_into)
}

// `row` is row i of the table, or the start of it.
spec fn is_right(row: [Distance], i: Int, said: Lattice, heard: Lattice, costs: Costs) -> Bool {
  every j, cell in row {
    is_lower_bound(cell.units, i, j, said, heard, costs)
      and if are_connected(said, heard) { is_reached(cell.units, i, j, said, heard, costs) }
  }
}

spec fn are_right(rows: [Row], said: Lattice, heard: Lattice, costs: Costs) -> Bool {
  every i, row in rows {
    row.size == heard.arcs_into.size and is_right(row, i, said, heard, costs)
  }
}

// No step into the next cell is cheaper than `best`.
spec fn is_cheapest(
  best: Step?,
  rows: [Row],
  row: [Distance],
  said: Lattice,
  heard: Lattice,
  costs: Costs,
) -> Bool {
  (i, j) = (rows.size, row.size)
  (every a in said.arcs_into[i] {
    costs_at_most(best, rows[a.source][j].units + price(a.sound, silence, costs))
      and every b in heard.arcs_into[j] {
        costs_at_most(best, rows[a.source][b.source].units + price(a.sound, b.sound, costs))
      }
  })
    and every b in heard.arcs_into[j] {
      costs_at_most(best, row[b.source].units + price(silence, b.sound, costs))
    }
}

spec fn costs_at_most(best: Step?, total: Int) -> Bool {
  best is some(step) and step.total.units <= total
}

// `step` swaps, drops or adds a sound on the way into the next cell.
spec fn is_step(
  step: Step,
  rows: [Row],
  row: [Distance],
  said: Lattice,
  heard: Lattice,
  costs: Costs,
) -> Bool {
  (i, j) = (rows.size, row.size)
  so_far = step.total.units - price(step.said.sound, step.heard.sound, costs)
  if step.said == stay_at(i) {
    heard.arcs_into[j].has(step.heard) and so_far == row[step.heard.source].units
  } else {
    said.arcs_into[i].has(step.said)
      and (step.heard == stay_at(j) or heard.arcs_into[j].has(step.heard))
      and so_far == rows[step.said.source][step.heard.source].units
  }
}

proof fn cell_is_right(
  rows: [Row],
  row: [Distance],
  best: Step?,
  said: Lattice,
  heard: Lattice,
  costs: Costs,
) {
  spec (i, j) = (rows.size, row.size)
  spec total = if best is some(step) { step.total.units } else { 0 }

  require i < said.arcs_into.size, j < heard.arcs_into.size
  require are_right(rows, said, heard, costs), is_right(row, i, said, heard, costs)
  require is_cheapest(best, rows, row, said, heard, costs)
  require if best is some(step) { is_step(step, rows, row, said, heard, costs) }

  claim is_lower_bound(total, i, j, said, heard, costs)
  claim if are_connected(said, heard) { is_reached(total, i, j, said, heard, costs) }

  if are_connected(said, heard) {
    if best is some(step) {
      so_far = total - price(step.said.sound, step.heard.sound, costs)
      step_is_reached(so_far, step, i, j, said, heard, costs)
    }
  }
}

proof fn step_is_reached(
  so_far: Int,
  step: Step,
  i: Size,
  j: Size,
  said: Lattice,
  heard: Lattice,
  costs: Costs,
) {
  spec total = so_far + price(step.said.sound, step.heard.sound, costs)

  require i < said.arcs_into.size, j < heard.arcs_into.size
  require step.said == stay_at(i) or said.arcs_into[i].has(step.said)
  require step.heard == stay_at(j) or heard.arcs_into[j].has(step.heard)
  require is_reached(so_far, step.said.source, step.heard.source, said, heard, costs)

  claim is_reached(total, i, j, said, heard, costs)

  prove every ours: [Sound] {
    every theirs: [Sound] {
      if leads_to(said.arcs_into, step.said.source, ours)
          and leads_to(heard.arcs_into, step.heard.source, theirs)
          and edit_distance(ours, theirs, costs) <= so_far {
        is_reached(total, i, j, said, heard, costs)
      }
    }
  } by {
    longer_ours = ours + audible(step.said.sound)
    longer_theirs = theirs + audible(step.heard.sound)

    paths_reach(longer_ours, longer_theirs, total, i, j, said, heard, costs)
  }
}

proof fn paths_reach(
  ours: [Sound],
  theirs: [Sound],
  total: Int,
  i: Int,
  j: Int,
  said: Lattice,
  heard: Lattice,
  costs: Costs,
) {
  require leads_to(said.arcs_into, i, ours), leads_to(heard.arcs_into, j, theirs)
  require edit_distance(ours, theirs, costs) <= total
  claim is_reached(total, i, j, said, heard, costs)

  lattices.path_is_short(said, i, ours)
  lattices.path_is_short(heard, j, theirs)
}

// Any path to `node` can go on through `rest` to the end of the phrase.
spec fn completes(lattice: Lattice, node: Int, rest: [Sound]) -> Bool {
  every sounds: [Sound] {
    if leads_to(lattice.arcs_into, node, sounds) { lattice.has_path(sounds + rest) }
  }
}

proof fn steps_back(lattice: Lattice, node: Size, arc: Arc, rest: [Sound]) {
  require node < lattice.arcs_into.size, completes(lattice, node, rest)
  require arc == stay_at(node) or lattice.arcs_into[node].has(arc)
  claim completes(lattice, arc.source, audible(arc.sound) + rest)

  prove every sounds: [Sound] {
    if leads_to(lattice.arcs_into, arc.source, sounds) {
      lattice.has_path(sounds + (audible(arc.sound) + rest))
    }
  } by {
    longer = sounds + audible(arc.sound)
    lattices.path_is_short(lattice, node, longer)
  }
}

// Working a cell out again gives a step that costs just what the cell holds.
proof fn step_is_found_again(
  rows: [Row],
  i: Size,
  j: Size,
  best: Step?,
  said: Lattice,
  heard: Lattice,
  costs: Costs,
) {
  require rows.size == said.arcs_into.size, i < rows.size, j < heard.arcs_into.size
  require are_connected(said, heard), are_right(rows, said, heard, costs)
  require is_cheapest(best, rows[..i], rows[i][..j], said, heard, costs)
  require if best is some(step) { is_step(step, rows[..i], rows[i][..j], said, heard, costs) }
  claim if best is some(step) {
    step.total == rows[i][j]
  } else {
    i == 0 and j == 0 and rows[i][j] == 0
  }

  cell_is_right(rows[..i], rows[i][..j], best, said, heard, costs)
}

// Every path to the end passes through a row after `last_close`, and those are all over the limit.
proof fn nothing_later_is_close(
  rows: [Row],
  last_close: Int,
  limit: Distance,
  said: Lattice,
  heard: Lattice,
  costs: Costs,
) {
  require is_hopeless(rows, last_close, limit, said, heard, costs)
  claim every node in 0..heard.arcs_into.size {
    is_lower_bound(limit.units + 1, said.last_node(), node, said, heard, costs)
  }

  prove every node in 0..heard.arcs_into.size {
    every ours: [Sound] {
      every theirs: [Sound] {
        if said.has_path(ours) and leads_to(heard.arcs_into, node, theirs) {
          edit_distance(ours, theirs, costs) > limit.units
        }
      }
    }
  } by {
    stays_far(ours, theirs, said.last_node(), node, rows, last_close, limit, said, heard, costs)
  }
}

spec fn is_hopeless(
  rows: [Row],
  last_close: Int,
  limit: Distance,
  said: Lattice,
  heard: Lattice,
  costs: Costs,
) -> Bool {
  0 <= last_close < rows.size - 1
    and rows.size <= said.arcs_into.size
    and are_right(rows, said, heard, costs)
    and (every far in last_close + 1..rows.size {
      every cell in rows[far] { cell > limit }
    })
    and every node in rows.size..said.arcs_into.size {
      every arc in said.arcs_into[node] { arc.source > last_close }
    }
}

proof fn stays_far(
  ours: [Sound],
  theirs: [Sound],
  i: Int,
  j: Int,
  rows: [Row],
  last_close: Int,
  limit: Distance,
  said: Lattice,
  heard: Lattice,
  costs: Costs,
) {
  require is_hopeless(rows, last_close, limit, said, heard, costs), i > last_close
  require leads_to(said.arcs_into, i, ours), leads_to(heard.arcs_into, j, theirs)
  claim edit_distance(ours, theirs, costs) > limit.units
  decreases ours.size + theirs.size

  if i < rows.size {
    lattices.path_is_short(said, i, ours)
    lattices.path_is_short(heard, j, theirs)
  } else {
    i_before = lattices.last_arc(said, i, ours).source
    stays_far(but_last(ours), theirs, i_before, j, rows, last_close, limit, said, heard, costs)
    if theirs.size > 0 {
      j_before = lattices.last_arc(heard, j, theirs).source
      stays_far(ours, but_last(theirs), i, j_before, rows, last_close, limit, said, heard, costs)
      stays_far(
        but_last(ours),
        but_last(theirs),
        i_before,
        j_before,
        rows,
        last_close,
        limit,
        said,
        heard,
        costs,
      )
    }
  }
}
