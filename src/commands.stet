// The list of spoken commands, which has a line such as "send it | mail, chat | sends" for each.
// It may begin by declaring its applications, as in "applications: editor, mail, chat".
import unicode
import ./lines
import ./scopes { Applications, Scope }

// What a command does when it's recognized. The worst comes first.
pub type Effect = deletes | sends | edits | harmless

pub fn Effect.is_worse_than(self, other: Effect) -> Bool { Int(self) < Int(other) }

// Each word is as `unicode.name_key` makes it, so that case doesn't matter.
pub type Phrase = List<Text> where it.size > 0

pub data Command { line_number: Int, phrase: Phrase, scope: Scope, effect: Effect }

pub type Line = blank | declaration(Applications) | command(Command)

pub type Problem =
  | malformed
  | no_phrase
  | bad_scope
  | bad_effect
  | named_everywhere
  | bad_declaration
  | misplaced_declaration
  | undeclared(Text)

Problem is Shown {
  fn text(self) -> LogLine {
    match self {
      :malformed => "expected a phrase, its applications and its effect, as in: undo | * | edits"
      :no_phrase => "the phrase is missing"
      :bad_scope =>
        "expected * alone, or applications with commas between them and no spaces in them"
      :bad_effect => "the effect has to be deletes, sends, edits or harmless"
      :named_everywhere => "everywhere isn't an application: a command has * for all of them"
      :bad_declaration => "expected one or more names and no *, as in: applications: editor, mail"
      :misplaced_declaration =>
        "the applications can only be declared once, before the first command"
      :undeclared(name) => "{name} isn't a declared application"
    }
  }
}

// What the file has said so far.
pub type Listing {
  pub readonly declared: Applications? = none,
  pub readonly commands: List<Command> = [],
}
  // No command names an application that the declaration lacks.
  claim every command in @commands {
    if @declared is some(declared) and command.scope is :only(names) {
      every name in names { declared.has(name) }
    }
  }

pub fn Listing.new() -> Listing { Listing {} }

pub fn Listing.add_line(edit self, line: [u8], line_number: Int) {
  // Each command is kept just as it was read.
  claim if succeeds {
    @commands
      == if parse_line(line, line_number) is :command(command) {
        old @commands + [command]
      } else {
        old @commands
      }
  }

  // A declaration is kept too, and no later line changes it.
  claim if succeeds and parse_line(line, line_number) is :declaration(names) { @declared == names }
  claim if old @declared is not none { @declared == old @declared }

  match parse_line(line, line_number) {
    :blank => {}
    :declaration(names) => {
      if @declared is not none or not @commands.is_empty() { fail Problem.misplaced_declaration }
      @declared = names
    }
    :command(command) => {
      if @first_undeclared(command.scope) is some(name) { fail Problem.undeclared(name) }
      @commands.push(command)
    }
  }
}

pub fn Listing.first_undeclared(self, scope: Scope) -> Text? {
  declared = try @declared
  :only(names) = scope else return none
  names.first_where(name => not declared.has(name))
}

// No field of a command has a default, since a forgotten one could hide a dangerous collision.
pub fn parse_line(line: [u8], line_number: Int) -> Line {
  claim if succeeds and fields_of(line) is [_, applications, _] {
    result is :command(command) and describes(applications, command.scope)
  }

  claim if succeeds
      and fields_of(line) is [text]
      and text.strip_prefix("applications:") is some(list) {
    result is :declaration(names) and describes(list, :only(names))
  }

  fields = fields_of(line)
  if fields == [""] { return :blank }
  if fields is [text] and text.strip_prefix("applications:") is some(list) {
    some(:only(names)) = parse_scope(list) else fail Problem.bad_declaration
    return :declaration(names)
  }

  [words, applications, effect_name] = fields else fail Problem.malformed
  phrase = parse_phrase(words)
  scope = parse_scope(applications) else fail Problem.bad_scope
  effect = Effect.from_name(effect_name) else fail Problem.bad_effect
  :command(Command { line_number, phrase, scope, effect })
}

pub fn fields_of(line: [u8]) -> List<Text> {
  lines.content(line).split('|').map(field => unicode.name_key(field))
}

pub fn parse_phrase(field: Str) -> Phrase {
  Phrase.of(unicode.words(field).map(word => Text(word))) else fail Problem.no_phrase
}

// Every application that the field names counts, however many there are, and no other does.
pub spec fn describes(field: Str, scope: Scope) -> Bool {
  match scope {
    :everywhere => field == "*"
    :only(applications) => every name: Text {
      applications.has(name) == is_named(name, field.split(',').list())
    }
  }
}

spec fn is_named(name: Text, parts: [Str]) -> Bool {
  any part in parts { unicode.words(part).has(name) }
}

pub fn parse_scope(field: Str) -> Scope? {
  claim if succeeds and result is some(scope) { describes(field, scope) }

  if field == "*" { return :everywhere }
  var names = List<Text>()
  parts = field.split(',').list()
  for at, part in parts {
    invariant every name: Text { names.has(name) == is_named(name, parts[..at]) }

    // A space is likelier to be a missing comma, which would hide that command's collisions.
    [name] = unicode.words(part) else return none
    if name.has('*') { return none }
    if name == "everywhere" { fail Problem.named_everywhere }
    names.push_unique(name)
  }

  :only(try Applications.of(names.sorted()))
}
