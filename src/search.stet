// Finds every collision among a list of commands.
import ./collisions { Collision }
import ./costs { Costs, Distance }
import ./vocabulary { Spoken }

// Returns them in order of rank.
pub fn find_collisions(spoken: [Spoken], costs: Costs, limit: Distance) -> List<Collision> {
  from spoken

  var found = List<Collision>()
  for at, command in spoken {
    for other in spoken[at + 1..] {
      if collisions.between(command, other, costs, limit) is some(collision) {
        found.push(collision)
      }
    }
  }

  collisions.rank(edit found)
  found
}
