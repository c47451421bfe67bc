// A collision is a command that could be misheard. This module says what counts as one, and which
// are the worst.
import ./alignment
import ./commands { Effect }
import ./costs { Costs, Distance }
import ./scopes { Scope }
import ./vocabulary { Spoken }

// The worst comes first.
pub type Damage = deletes_or_sends | edits | harmless

table damage_of(effect: Effect) -> Damage {
  :deletes or :sends => :deletes_or_sends
  :edits             => :edits
  :harmless          => :harmless
}

// `command` sounds like `sounds_like`, and all of them are active in `scope`.
pub type Collision {
  pub readonly command: read Spoken,
  pub readonly sounds_like: read Spoken,
  pub readonly scope: Scope,
  pub readonly distance: Distance,
}

// Returns none if the commands are never active together, or are further apart than `limit`.
pub fn between(command: Spoken, sounds_like: Spoken, costs: Costs, limit: Distance) -> Collision? {
  from command, sounds_like

  scope = try scopes.shared(command.command.scope, sounds_like.command.scope)
  distance = alignment.distance(sounds_like.lattice, command.lattice, costs)
  if distance > limit { return none }
  Collision { command, sounds_like, scope, distance }
}

// A mishearing can go either way, so the worst of the commands decides.
pub fn Collision.damage(self) -> Damage {
  damages = [damage_of(@command.command.effect), damage_of(@sounds_like.command.effect)]
  damages.min_by(damage => Int(damage)) else panic("a collision has commands")
}

// Puts the most damaging first, and among those the closest. Ties go in the order of their lines.
pub fn rank(edit collisions: [Collision]) {
  collisions.sort_by(
    collision => (
      Int(collision.damage()),
      collision.distance,
      collision.command.command.line_number,
      collision.sounds_like.command.line_number,
    )
  )
}
