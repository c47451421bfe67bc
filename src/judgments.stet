// A judgment says that the user can live with a collision. It's a line of the known file, such as
// "send | end | chat, mail | sends | 0.60".
import ./collisions { Collision, could_delete, could_delete_or_send, could_edit }
import ./commands { Effect, Phrase }
import ./costs { Distance, Hundredths }
import ./scopes { Scope, is_active }

// A command's phrase, and then the one or two that it sounds like.
pub type Phrases = List<Phrase> where 2 <= it.size <= 3

pub data Judgment { phrases: Phrases, scope: Scope, effect: Effect, distance: Distance }

// Two phrases match in either order, and three only in the report's.
pub spec fn Judgment.matches(self, collision: Collision) -> Bool {
  ours = collision.command.command.phrase
  match (@phrases, collision.sounds_like) {
    ([a, b], [other]) =>
      (a == ours and b == other.command.phrase) or (b == ours and a == other.command.phrase)
    ([a, b, c], [first, second]) =>
      a == ours and b == first.command.phrase and c == second.command.phrase
    else => false
  }
}

// The collision is closer, more damaging or in more applications than the user agreed to.
pub spec fn Judgment.is_exceeded_by(self, collision: Collision) -> Bool {
  collision.distance < @distance
    or (could_delete(collision) and @effect is not :deletes)
    or (could_delete_or_send(collision) and @effect is :edits | :harmless)
    or (could_edit(collision) and @effect is :harmless)
    or (collision.scope is :everywhere and @scope is not :everywhere)
    or any application: Text {
      is_active(collision.scope, application) and not is_active(@scope, application)
    }
}

// Whether a collision that has this judgment's phrases is no worse than it was judged to be.
pub fn Judgment.covers(self, collision: Collision) -> Bool {
  claim result == not @is_exceeded_by(collision)

  @agrees_to(collision.scope, collision.worst_effect(), collision.distance)
}

// Whether these are no wider, no more damaging and no closer than what was judged.
fn Judgment.agrees_to(self, scope: Scope, effect: Effect, distance: Distance) -> Bool {
  scopes.includes(@scope, scope) and not effect.is_worse_than(@effect) and distance >= @distance
}

// Phrases that match have the same key, and no others do.
pub fn key_of(phrases: Phrases) -> Phrases {
  claim result == phrases or (phrases is [a, b] and result == [b, a])

  if phrases is [a, b] and b < a { [b, a] } else { phrases }
}

pub fn Judgment.key(self) -> Phrases { key_of(@phrases) }

// Whether this hides every collision that `other` could, so that it can take its place.
pub fn Judgment.includes(self, other: Judgment) -> Bool {
  claim every collision: Collision {
    if result and other.matches(collision) and other.covers(collision) {
      @matches(collision) and @covers(collision)
    }
  }

  @key() == other.key() and @agrees_to(other.scope, other.effect, other.distance)
}

// The strictest judgment that hides this collision.
pub fn Judgment.of(collision: Collision) -> Judgment {
  claim result.matches(collision) and not result.is_exceeded_by(collision)

  // It agrees to nothing more than the user saw.
  claim result.scope == collision.scope and result.distance == collision.distance
  claim result.effect == collisions.worst_that_could_happen(collision)

  Judgment {
    phrases: collision.phrases(),
    scope: collision.scope,
    effect: collision.worst_effect(),
    distance: collision.distance,
  }
}

// The line that `parse_line` reads as this judgment.
pub fn Judgment.line(self) -> Text {
  phrases = @phrases.map(phrase => phrase.join(" ")).join(" | ")
  applications = match @scope {
    :everywhere => " *"

    // A name such as "#general" would begin a comment if it came after a space.
    :only(names) =>
      names.map(name => if name.starts_with("#") { name } else { " {name}" }).join(",")
  }

  "{phrases} |{applications} | {@effect.name} | {@distance}"
}

pub type Problem = malformed | bad_distance

Problem is Shown {
  fn text(self) -> LogLine {
    match self {
      :malformed => "expected two or three phrases, their applications, an effect and a distance, as in: send | end | mail | sends | 0.60"
      :bad_distance => "a distance is a number from 0 up, with at most two decimal places"
    }
  }
}

// Returns none for a blank line or a comment.
pub fn parse_line(line: [u8]) -> Judgment? {
  fields = commands.fields_of(line)
  if fields == [""] { return none }
  if fields.size is not 5 | 6 { fail Problem.malformed }
  count = fields.size - 3
  Judgment {
    phrases: fields[..count].map(field => commands.parse_phrase(field)),
    scope: commands.parse_scope(fields[count]) else fail commands.Problem.bad_scope,
    effect: Effect.from_name(fields[count + 1]) else fail commands.Problem.bad_effect,
    distance: parse_distance(fields[count + 2]) else fail Problem.bad_distance,
  }
}

fn parse_distance(text: Str) -> Distance? { Distance.of(try Hundredths.read(text)) }
