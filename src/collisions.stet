// A collision is a command that could be misheard. This module says what counts as one, and which
// are the worst.
import ./alignment
import ./commands { Effect }
import ./costs { Costs, Distance }
import ./lattices { Lattice }
import ./scopes { Scope }
import ./vocabulary { Spoken }

// The worst comes first.
pub type Damage = deletes_or_sends | edits | harmless

table damage_of(effect: Effect) -> Damage {
  :deletes or :sends => :deletes_or_sends
  :edits             => :edits
  :harmless          => :harmless
}

// `command` sounds like the commands of `sounds_like` run together. All are active in `scope`.
pub type Collision {
  pub readonly command: read Spoken,
  pub readonly sounds_like: List<read Spoken>,
  pub readonly scope: Scope,
  pub readonly distance: Distance,
}

// Returns none if the commands are never all active together, or are further apart than `limit`.
pub fn between(
  command: Spoken,
  take sounds_like: List<read Spoken>,
  costs: Costs,
  limit: Distance,
) -> Collision? {
  from command, sounds_like

  var scope = command.command.scope
  for other in sounds_like { scope = try scopes.shared(scope, other.command.scope) }
  distance = alignment.distance(command.lattice, run_together(sounds_like), costs)
  if distance > limit { return none }
  Collision { command, sounds_like, scope, distance }
}

pub fn run_together(spoken: [read Spoken]) -> Lattice {
  Lattice.of_words(spoken.flat_map(one => one.words))
}

// A mishearing can go either way, so the worst of the commands decides.
pub fn Collision.damage(self) -> Damage {
  var worst = damage_of(@command.command.effect)
  for other in @sounds_like {
    damage = damage_of(other.command.effect)
    if Int(damage) < Int(worst) { worst = damage }
  }

  worst
}

pub fn Collision.line_numbers(self) -> List<Int> {
  [@command.command.line_number] + @sounds_like.map(other => other.command.line_number)
}

// Puts the most damaging first, and among those the closest. Ties go in the order of their lines.
pub fn rank(edit collisions: [Collision]) {
  collisions.sort_by(
    collision => (Int(collision.damage()), collision.distance, collision.line_numbers())
  )
}
