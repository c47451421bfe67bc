// The list of spoken commands, which has a line such as "send it | mail, chat | sends" for each.
import unicode
import ./lines
import ./scopes { Applications, Scope }

// What a command does when it's recognized.
pub type Effect = deletes | sends | edits | harmless

// Each word is as `unicode.name_key` makes it, so that case doesn't matter.
pub type Phrase = List<Text> where it.size > 0

pub data Command { line_number: Int, phrase: Phrase, scope: Scope, effect: Effect }

pub table Problem | message: LogLine {
  malformed       | "expected a phrase, its applications and its effect, as in: undo | * | edits"
  no_phrase       | "the phrase is missing"
  bad_scope       | "expected * alone, or applications with commas between them and no spaces in them"
  bad_effect      | "the effect has to be deletes, sends, edits or harmless"
}

// Returns none for a blank line or a comment. No field has a default, since a forgotten one could
// hide a dangerous collision.
pub fn parse_line(line: [u8], line_number: Int) -> Command? {
  fields = lines.content(line).split('|').map(field => unicode.name_key(field))
  if fields == [""] { return none }
  [words, applications, effect_name] = fields else fail Problem.malformed
  phrase = Phrase.of(unicode.words(words).map(word => Text(word))) else fail Problem.no_phrase
  scope = parse_scope(applications) else fail Problem.bad_scope
  effect = Effect.from_name(effect_name) else fail Problem.bad_effect
  Command { line_number, phrase, scope, effect }
}

fn parse_scope(field: Str) -> Scope? {
  if field == "*" { return :everywhere }
  var names = List<Text>()
  for part in field.split(',') {
    // A space is likelier to be a missing comma, which would hide that command's collisions.
    [name] = unicode.words(part) else return none
    if name.has('*') { return none }
    names.push_unique(name)
  }

  :only(try Applications.of(names.sorted()))
}
