// A collision is a command that could be misheard. This module says what counts as one, and which
// are the worst.
import ./alignment { Column, heard_in, said_in, total_cost }
import ./commands { Effect, Phrase }
import ./costs { Costs, Distance }
import ./lattices { Lattice, is_connected, is_way_to_say }
import ./mistakes { edit_distance }
import ./lexicon { Word }
import ./scopes { Scope, is_active }
import ./sounds { Sound }
import ./vocabulary { Spoken }

// The worst comes first.
pub type Damage = deletes_or_sends | edits | harmless

table damage_of(effect: Effect) -> Damage {
  :deletes or :sends => :deletes_or_sends
  :edits             => :edits
  :harmless          => :harmless
}

// `command` sounds like the commands of `sounds_like` run together. All are active in `scope`.
pub type Collision {
  pub readonly command: read Spoken,
  pub readonly sounds_like: List<read Spoken>,
  pub readonly scope: Scope,
  pub readonly distance: Distance,
}
  // Commands that can never be active together are never a collision.
  claim any application: Text { all_active(@command, @sounds_like, application) }
  claim every application: Text {
    is_active(@scope, application) == all_active(@command, @sounds_like, application)
  }

spec fn all_active(command: Spoken, others: [read Spoken], application: Text) -> Bool {
  is_active(command.command.scope, application)
    and every other in others { is_active(other.command.scope, application) }
}

pub spec fn can_be_active_together(command: Spoken, others: [read Spoken]) -> Bool {
  any application: Text { all_active(command, others, application) }
}

pub spec fn words_of(spoken: [read Spoken]) -> [Word] { spoken.flat_map(one => one.words) }

pub spec fn have_same_sounds(command: Spoken, others: [read Spoken]) -> Bool {
  any sounds: [Sound] {
    is_way_to_say(command.words, sounds) and is_way_to_say(words_of(others), sounds)
  }
}

// Some way to say `command` is at most this far from some way to say `others` run together.
pub spec fn are_within(
  hundredths: Int,
  command: Spoken,
  others: [read Spoken],
  costs: Costs,
) -> Bool {
  any ours: [Sound] {
    any theirs: [Sound] {
      is_way_to_say(command.words, ours)
        and is_way_to_say(words_of(others), theirs)
        and edit_distance(ours, theirs, costs) <= hundredths
    }
  }
}

// The commands can be said just that close, and no closer.
pub spec fn Collision.has_true_distance(self, costs: Costs) -> Bool {
  are_within(@distance.units, @command, @sounds_like, costs)
    and not are_within(@distance.units - 1, @command, @sounds_like, costs)
}

// Returns none if the commands are never all active together, or are further apart than `limit`.
pub fn between(
  command: Spoken,
  take sounds_like: List<read Spoken>,
  costs: Costs,
  limit: Distance,
) -> Collision? {
  from command, sounds_like

  claim (result is not none)
    == (can_be_active_together(command, old sounds_like)
      and are_within(limit.units, command, old sounds_like, costs))
  claim if result is some(collision) {
    collision.command == command
      and collision.sounds_like == old sounds_like
      and collision.distance <= limit
      and collision.has_true_distance(costs)
  }

  // Identical sounds always collide at a distance of zero, wherever the word breaks fall.
  claim if have_same_sounds(command, old sounds_like)
      and can_be_active_together(command, old sounds_like) {
    result is some(collision) and collision.distance == 0
  }

  scope = try common_scope(command, sounds_like)
  distance = alignment.distance(command.lattice, run_together(sounds_like), costs)
  if distance > limit { return none }
  Collision { command, sounds_like, scope, distance }
}

// Returns where they're all active, or none if they never are together.
pub fn common_scope(command: Spoken, others: [read Spoken]) -> Scope? {
  claim (result is not none) == can_be_active_together(command, others)
  claim if result is some(common) {
    every application: Text {
      is_active(common, application) == all_active(command, others, application)
    }
  }

  var scope = command.command.scope
  for at, other in others {
    invariant every application: Text {
      is_active(scope, application) == all_active(command, others[..at], application)
    }

    scope = try scopes.shared(scope, other.command.scope)
  }

  scope
}

fn run_together(spoken: [read Spoken]) -> Lattice {
  claim every sounds: [Sound] {
    result.has_path(sounds) == is_way_to_say(words_of(spoken), sounds)
  }

  claim is_connected(result.arcs_into)

  Lattice.of_words(spoken.flat_map(one => one.words))
}

// The sounds that the report shows, with the command's as what's said.
pub fn Collision.columns(self, costs: Costs) -> List<Column> {
  claim is_way_to_say(@command.words, said_in(result))
  claim is_way_to_say(words_of(@sounds_like), heard_in(result))
  claim every column in result { column.cost == costs.between(column.said, column.heard) }
  claim if @has_true_distance(costs) { total_cost(result) == @distance.units }

  theirs = run_together(@sounds_like)
  columns = alignment.align(@command.lattice, theirs, costs)
  proof lattices.path_is_short(@command.lattice, @command.lattice.last_node(), said_in(columns))
  proof lattices.path_is_short(theirs, theirs.last_node(), heard_in(columns))
  columns
}

pub spec fn could_delete_or_send(collision: Collision) -> Bool {
  collision.command.command.effect is :deletes | :sends
    or any other in collision.sounds_like { other.command.effect is :deletes | :sends }
}

pub spec fn could_delete(collision: Collision) -> Bool {
  collision.command.command.effect is :deletes
    or any other in collision.sounds_like { other.command.effect is :deletes }
}

pub spec fn could_edit(collision: Collision) -> Bool {
  collision.command.command.effect is :edits
    or any other in collision.sounds_like { other.command.effect is :edits }
}

// The worst thing that any of its commands does.
pub spec fn worst_that_could_happen(collision: Collision) -> Effect {
  if could_delete(collision) { return :deletes }
  if could_delete_or_send(collision) { return :sends }
  if could_edit(collision) { :edits } else { :harmless }
}

// The most damaging come first, and among those the closest.
pub spec fn is_ranked(collisions: [Collision]) -> Bool {
  every j, later in collisions {
    every earlier in collisions[..j] {
      Int(earlier.damage()) < Int(later.damage())
        or (earlier.damage() == later.damage() and earlier.distance <= later.distance)
    }
  }
}

// No collision that could delete or send something comes after one that couldn't.
pub spec fn has_dangerous_first(collisions: [Collision]) -> Bool {
  every j in 0..collisions.size {
    every i in 0..j {
      if could_delete_or_send(collisions[j]) { could_delete_or_send(collisions[i]) }
    }
  }
}

// A mishearing can go either way, so the worst of the commands decides.
pub fn Collision.worst_effect(self) -> Effect {
  claim result == worst_that_could_happen(self)

  var worst = @command.command.effect
  for other in @sounds_like {
    if other.command.effect.is_worse_than(worst) { worst = other.command.effect }
  }

  worst
}

pub fn Collision.damage(self) -> Damage {
  claim (result is :deletes_or_sends) == could_delete_or_send(self)
  claim (result is :harmless) == (not could_delete_or_send(self) and not could_edit(self))

  damage_of(@worst_effect())
}

pub fn Collision.line_numbers(self) -> List<Int> {
  [@command.command.line_number] + @sounds_like.map(other => other.command.line_number)
}

pub fn Collision.phrases(self) -> List<Phrase> {
  [@command.command.phrase] + @sounds_like.map(other => other.command.phrase)
}

// Puts the most damaging first, and among those the closest. Ties go in the order of their lines.
pub fn rank(edit collisions: [Collision]) {
  claim has_dangerous_first(collisions) and is_ranked(collisions)
  claim is_permutation(collisions, old collisions)

  collisions.sort_by(
    collision => (Int(collision.damage()), collision.distance, collision.line_numbers())
  )
}
