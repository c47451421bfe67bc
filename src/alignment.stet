// The cheapest way to hear one phrase as another: a weighted edit distance between two lattices.
part proofs/alignment

import ./costs { Cost, Costs, Distance }
import ./lattices { Arc, Lattice, is_connected, leads_to }
import ./mistakes { but_last, edit_distance, price }
import ./sounds { Sound, silence }

// One position in an alignment. If a sound is dropped or added, the other side has silence.
pub data Column { said: Sound, heard: Sound, cost: Cost }

pub spec fn said_in(columns: [Column]) -> [Sound] {
  columns.flat_map(column => audible(column.said))
}

pub spec fn heard_in(columns: [Column]) -> [Sound] {
  columns.flat_map(column => audible(column.heard))
}

pub spec fn total_cost(columns: [Column]) -> Int { columns.sum(column => column.cost.units) }

spec fn audible(sound: Sound) -> [Sound] {
  if sound == silence { [] } else { [sound] }
}

// In a list of these, `rows[i][j]` is the least cost of hearing what's said up to node i as the
// other phrase up to node j.
type Row = List<Distance>

// A last step into a cell of the table. A side that stays at its node has a silent arc.
type Step { said: Arc, heard: Arc, total: Distance }

// The least distance between any way to say the one phrase and any way to say the other.
pub fn distance(said: Lattice, heard: Lattice, costs: Costs) -> Distance {
  claim every sounds: [Sound] {
    if said.has_path(sounds) and heard.has_path(sounds) { result == 0 }
  } by {
    mistakes.same_sounds_cost_nothing(sounds, costs)
  }

  // No two ways to say them are closer than this.
  claim every ours: [Sound] {
    every theirs: [Sound] {
      if said.has_path(ours) and heard.has_path(theirs) {
        result.units <= edit_distance(ours, theirs, costs)
      }
    }
  }

  // And some two are just this far apart.
  claim if is_connected(said.arcs_into) and is_connected(heard.arcs_into) {
    any ours: [Sound] {
      any theirs: [Sound] {
        said.has_path(ours)
          and heard.has_path(theirs)
          and result.units == edit_distance(ours, theirs, costs)
      }
    }
  }

  all_rows(said, heard, costs)[said.last_node()][heard.last_node()]
}

// For each node of `heard`, the distance from all of `said` to the sounds that lead to that node.
// Returns none if they're all over the limit.
pub fn distances_to_beginnings(
  said: Lattice,
  heard: Lattice,
  costs: Costs,
  limit: Distance,
) -> List<Distance>? {
  claim if result is some(row) { row.size == heard.arcs_into.size }

  // Giving up early never loses a beginning that's within the limit.
  claim every node in 0..heard.arcs_into.size {
    every ours: [Sound] {
      every theirs: [Sound] {
        if said.has_path(ours)
            and leads_to(heard.arcs_into, node, theirs)
            and edit_distance(ours, theirs, costs) <= limit.units {
          result is some(row) and row[node].units <= edit_distance(ours, theirs, costs)
        }
      }
    }
  }

  // Costs only add up, so it's hopeless once no arc leads on from a row that's within the limit.
  // For most phrases that takes two or three rows.
  var rows = List<Row>(), last_close = 0
  for node, _ in said.arcs_into {
    invariant 0 <= last_close <= max(node - 1, 0)

    // Every row since the last close one is wholly over the limit.
    invariant every far in last_close + 1..node {
      every cell in rows[far] { cell > limit }
    }

    rows.push(next_row(rows, said, heard, costs))

    // The first row is always close, since saying nothing is heard as nothing.
    prove if node == 0 { rows[0][0] == 0 } by {
      prove leads_to(said.arcs_into, 0, [])
        and leads_to(heard.arcs_into, 0, [])
        and edit_distance([], [], costs) == 0
    }

    if rows[node].any(cell => cell <= limit) {
      last_close = node
    } else if not said.has_arc_across(last_close, node) {
      proof nothing_later_is_close(rows, last_close, limit, said, heard, costs)
      return none
    }
  }

  rows.pop()
}

// Lines up the two pronunciations that are closest.
pub fn align(said: Lattice, heard: Lattice, costs: Costs) -> List<Column> {
  proved require is_connected(said.arcs_into) and is_connected(heard.arcs_into)

  // Each side is a real way to say its phrase, and the costs add up to the distance.
  claim said.has_path(said_in(result)) and heard.has_path(heard_in(result))
  claim every column in result { column.cost == costs.between(column.said, column.heard) }
  claim total_cost(result) == distance(said, heard, costs).units

  rows = all_rows(said, heard, costs)
  var columns = List<Column>(), i = said.last_node(), j = heard.last_node()
  loop {
    // The columns so far lead from the cell (i, j) to the end of what's said.
    invariant completes(said, i, said_in(columns.reversed()))

    // The same holds on the side that's heard.
    invariant completes(heard, j, heard_in(columns.reversed()))
    invariant rows[i][j].units + total_cost(columns)
      == rows[said.last_node()][heard.last_node()].units

    best = best_step(rows[..i], rows[i][..j], said, heard, costs)
    proof step_is_found_again(rows, i, j, best, said, heard, costs)
    step = best else break
    proof steps_back(said, i, step.said, said_in(columns.reversed()))

    // The same argument holds on the side that's heard.
    proof steps_back(heard, j, step.heard, heard_in(columns.reversed()))
    cost = costs.between(step.said.sound, step.heard.sound)
    spec before = columns
    columns.push(Column { said: step.said.sound, heard: step.heard.sound, cost })
    prove columns.reversed() == [columns[before.size]] + before.reversed()
    (i, j) = (step.said.source, step.heard.source)
  }

  prove leads_to(said.arcs_into, i, []) and leads_to(heard.arcs_into, j, [])
  columns.reverse()
  columns
}

fn all_rows(said: Lattice, heard: Lattice, costs: Costs) -> List<Row> {
  claim result.size == said.arcs_into.size and are_right(result, said, heard, costs)

  var rows = List<Row>()
  for _ in said.arcs_into { rows.push(next_row(rows, said, heard, costs)) }
  rows
}

fn next_row(rows: [Row], said: Lattice, heard: Lattice, costs: Costs) -> Row {
  proved require rows.size < said.arcs_into.size and are_right(rows, said, heard, costs)
  claim result.size == heard.arcs_into.size and is_right(result, rows.size, said, heard, costs)

  var row = List<Distance>()
  row.reserve(heard.arcs_into.size)
  for _ in heard.arcs_into {
    best = best_step(rows, row, said, heard, costs)
    proof cell_is_right(rows, row, best, said, heard, costs)
    row.push(best?.total else 0)
  }

  row
}

// Finds the cheapest step into the cell that comes after `row`, in the row that comes after `rows`.
// Only the first cell of the table has none.
inline fn best_step(
  rows: [Row],
  row: [Distance],
  said: Lattice,
  heard: Lattice,
  costs: Costs,
) -> Step? {
  claim is_cheapest(result, rows, row, said, heard, costs)
  claim if result is some(step) { is_step(step, rows, row, said, heard, costs) }

  (i, j) = (rows.size, row.size)
  var best: Step? = none
  for a in said.arcs_into[i] {
    for b in heard.arcs_into[j] {
      best = cheaper(best, step_from(rows[a.source][b.source], a, b, costs))
    }

    best = cheaper(best, step_from(rows[a.source][j], a, stay_at(j), costs))
  }

  for b in heard.arcs_into[j] {
    best = cheaper(best, step_from(row[b.source], stay_at(i), b, costs))
  }

  best
}

fn stay_at(node: Size) -> Arc { Arc { source: node, sound: silence } }

fn step_from(so_far: Distance, said: Arc, heard: Arc, costs: Costs) -> Step {
  Step { said, heard, total: so_far + costs.between(said.sound, heard.sound) }
}

fn cheaper(best: Step?, step: Step) -> Step {
  if best is some(earlier) and earlier.total <= step.total { earlier } else { step }
}
