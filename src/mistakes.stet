// What the distance between two sequences of sounds means. Nothing here runs: the claims on the
// real comparison and on the search are stated in these terms.
import ./costs { Costs }
import ./sounds { Sound, silence }

// The least total cost, in hundredths, of the sounds that have to be swapped, dropped or added to
// hear `said` as `heard`. This is the textbook's recursion.
pub spec fn edit_distance(said: [Sound], heard: [Sound], costs: Costs) -> Int {
  claim result >= 0
  decreases said.size + heard.size

  match (said.last(), heard.last()) {
    (none, none) => 0
    (some(a), none) => edit_distance(but_last(said), heard, costs) + price(a, silence, costs)
    (none, some(b)) => edit_distance(said, but_last(heard), costs) + price(silence, b, costs)
    (some(a), some(b)) => {
      swapped = edit_distance(but_last(said), but_last(heard), costs) + price(a, b, costs)
      dropped = edit_distance(but_last(said), heard, costs) + price(a, silence, costs)
      added = edit_distance(said, but_last(heard), costs) + price(silence, b, costs)
      min(swapped, min(dropped, added))
    }
  }
}

pub spec fn price(said: Sound, heard: Sound, costs: Costs) -> Int {
  costs.between(said, heard).units
}

pub spec fn but_last(sounds: [Sound]) -> [Sound] { sounds[..max(sounds.size - 1, 0)] }

pub proof fn same_sounds_cost_nothing(sounds: [Sound], costs: Costs) {
  claim edit_distance(sounds, sounds, costs) == 0
}
