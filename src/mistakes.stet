// What the distance between two sequences of sounds means. Nothing here runs: the claims on the
// real comparison and on the search are stated in these terms.
import ./costs { Costs }
import ./sounds { Sound, silence }

// The least total cost, in hundredths, of the sounds that have to be swapped, dropped or added to
// hear `said` as `heard`. This is the textbook's recursion.
pub spec fn edit_distance(said: [Sound], heard: [Sound], costs: Costs) -> Int {
  claim result >= 0
  decreases said.size + heard.size

  match (said.last(), heard.last()) {
    (none, none) => 0
    (some(a), none) => edit_distance(but_last(said), heard, costs) + price(a, silence, costs)
    (none, some(b)) => edit_distance(said, but_last(heard), costs) + price(silence, b, costs)
    (some(a), some(b)) => {
      swapped = edit_distance(but_last(said), but_last(heard), costs) + price(a, b, costs)
      dropped = edit_distance(but_last(said), heard, costs) + price(a, silence, costs)
      added = edit_distance(said, but_last(heard), costs) + price(silence, b, costs)
      min(swapped, min(dropped, added))
    }
  }
}

pub spec fn price(said: Sound, heard: Sound, costs: Costs) -> Int {
  costs.between(said, heard).units
}

pub spec fn but_last(sounds: [Sound]) -> [Sound] { sounds[..max(sounds.size - 1, 0)] }

pub proof fn same_sounds_cost_nothing(sounds: [Sound], costs: Costs) {
  claim edit_distance(sounds, sounds, costs) == 0
}

pub proof fn direction_is_ignored(a: [Sound], b: [Sound], costs: Costs) {
  claim edit_distance(a, b, costs) == edit_distance(b, a, costs)
  decreases a.size + b.size

  if a.size > 0 { direction_is_ignored(but_last(a), b, costs) }
  if b.size > 0 { direction_is_ignored(a, but_last(b), costs) }
  if a.size > 0 and b.size > 0 { direction_is_ignored(but_last(a), but_last(b), costs) }
}

// Two mishearings can be made one after the other.
proof fn joins(a: [Sound], b: [Sound], more_a: [Sound], more_b: [Sound], costs: Costs) {
  claim edit_distance(a + more_a, b + more_b, costs)
    <= edit_distance(a, b, costs) + edit_distance(more_a, more_b, costs)
  decreases more_a.size + more_b.size

  if more_a.size > 0 { joins(a, b, but_last(more_a), more_b, costs) }

  if more_b.size > 0 { joins(a, b, more_a, but_last(more_b), costs) }

  if more_a.size > 0 and more_b.size > 0 { joins(a, b, but_last(more_a), but_last(more_b), costs) }
}

// Playing both backward doesn't take them further apart.
pub proof fn backward_is_as_close(a: [Sound], b: [Sound], costs: Costs) {
  claim edit_distance(a.reversed(), b.reversed(), costs) <= edit_distance(a, b, costs)
  decreases a.size + b.size

  if a.last() is some(x) {
    prove a.reversed() == [x] + but_last(a).reversed()
    backward_is_as_close(but_last(a), b, costs)
    joins([x], [], but_last(a).reversed(), b.reversed(), costs)
  }

  if b.last() is some(y) {
    prove b.reversed() == [y] + but_last(b).reversed()
    backward_is_as_close(a, but_last(b), costs)
    joins([], [y], a.reversed(), but_last(b).reversed(), costs)
  }

  if a.last() is some(x) and b.last() is some(y) {
    backward_is_as_close(but_last(a), but_last(b), costs)
    joins([x], [y], but_last(a).reversed(), but_last(b).reversed(), costs)
  }
}

// Where to cut `said`, so that its two parts are heard as `first` and `second` at no extra cost.
// It follows the cheapest mistakes back from the end, until they have used up `second`.
pub spec fn best_cut(said: [Sound], first: [Sound], second: [Sound], costs: Costs) -> Int {
  claim 0 <= result <= said.size
  decreases said.size + second.size

  b = second.last() else return said.size
  total = edit_distance(said, first + second, costs)
  if said.size == 0
      or total == edit_distance(said, first + but_last(second), costs) + price(silence, b, costs) {
    best_cut(said, first, but_last(second), costs)
  } else if total
      == edit_distance(but_last(said), first + second, costs)
        + price(said[said.size - 1], silence, costs) {
    best_cut(but_last(said), first, second, costs)
  } else {
    best_cut(but_last(said), first, but_last(second), costs)
  }
}

pub proof fn splits(said: [Sound], first: [Sound], second: [Sound], costs: Costs) {
  spec cut = best_cut(said, first, second, costs)
  claim edit_distance(said[..cut], first, costs) + edit_distance(said[cut..], second, costs)
    <= edit_distance(said, first + second, costs)

  decreases said.size + second.size

  if second.size > 0 {
    prove but_last(first + second) == first + but_last(second)
    splits(said, first, but_last(second), costs)
    if said.size > 0 {
      splits(but_last(said), first, second, costs)
      splits(but_last(said), first, but_last(second), costs)
      if cut < said.size { prove but_last(said)[..cut] == said[..cut] }
    }
  }
}
