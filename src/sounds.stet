// Speech sounds. The input files name them, and the rest of the program uses their numbers.
import unicode
import ./lines

pub type Sound = Size

// What a dropped sound is heard as, and what an added one is heard in place of.
pub const silence: Sound = 0

pub type Problem = unaccepted(Text) | dash | differ_in_case(earlier: Text, later: Text)

Problem is Shown {
  fn text(self) -> LogLine {
    match self {
      :unaccepted(written) => "{written} isn't an accepted sound (see --help)"
      :dash => "- isn't a sound, and only has a meaning in the costs"
      :differ_in_case(earlier, later) =>
        "the sounds {earlier} and {later} differ only in case, so rename one of them"
    }
  }
}

const cmudict_names = """
  AA AE AH AO AW AY B CH D DH EH ER EY F G HH IH IY JH K L M N NG OW OY P R S SH T TH UH UW V W Y Z ZH
  """

// The sounds that the pronunciations and the costs may name. Any other is taken to be a slip.
pub type Accepted {
  first_listed: Map<Text, Text> = Map(),  // how each was first written, by `key_of`
}

pub fn Accepted.new() -> Accepted { Accepted {} }

pub fn Accepted.cmudict() -> Accepted { Accepted.of(cmudict_names) }

fn Accepted.of(names: Str) -> Accepted {
  Accepted { first_listed: Map.of(names.words().list(), name => (key_of(name), Text(name))) }
}

// The dash is let through, for the costs.
pub spec fn Accepted.allows(self, written: Str) -> Bool {
  key_of(written) == "-" or @first_listed.has(key_of(written))
}

// Whether this name's sound is listed in this very case.
spec fn Accepted.lists(self, written: Str) -> Bool {
  @first_listed.get(key_of(written)) is some(first) and spelling_of(first) == spelling_of(written)
}

// Reads a line such as "s n d t".
pub fn Accepted.add_line(edit self, line: [u8]) {
  // Each sound keeps one spelling, so two names that differ in case never become one sound.
  claim if succeeds {
    every written in unicode.words(lines.content(line)) { @lists(written) }
  }

  claim every key, name in old @first_listed { @first_listed.get(key) == name }

  for written in unicode.words(lines.content(line)) {
    key = key_of(written)
    if key == "-" { fail Problem.dash }
    first = @first_listed.get_or_insert(key, written)
    if spelling_of(first) != spelling_of(written) { fail Problem.differ_in_case(first, written) }
  }
}

// Every sound that the pronunciations and the costs have named so far.
pub type Alphabet {
  pub readonly accepted: Accepted,
  printed_names: List<Text> = ["-"],                           // by number
  numbers: Map<Text, Sound> = Map.of_pairs([("-", silence)]),  // by `key_of`
}
  // Only silence and the accepted sounds ever get a number.
  claim @numbers.has("-")
    and every key, _ in @numbers { key == "-" or @accepted.first_listed.has(key) }

pub fn Alphabet.new(take accepted: Accepted = Accepted.cmudict()) -> Alphabet {
  Alphabet { accepted }
}

// The sound that this name stands for, if it has been named.
spec fn Alphabet.find(self, written: Str) -> Sound? { @numbers.get(key_of(written)) }

pub fn Alphabet.sound(edit self, written: Str) -> Sound {
  claim succeeds == @accepted.allows(written)
  claim identical(@accepted, old @accepted)
  claim if succeeds { @find(written) == result }

  // A name never changes its meaning.
  claim every key, sound in old @numbers { @numbers.get(key) == sound }

  key = key_of(written)
  if @numbers.get(key) is some(known) { return known }
  if not @accepted.first_listed.has(key) { fail Problem.unaccepted(written) }
  sound = @printed_names.size
  @numbers[key] = sound
  @printed_names.push(without_stress(written).upper_ascii())
  sound
}

pub spec fn Alphabet.spells(self, names: [Str], sounds: [Sound]) -> Bool {
  names.size == sounds.size and every at, written in names { @find(written) == sounds[at] }
}

pub fn Alphabet.sounds(edit self, names: [Str]) -> List<Sound> {
  claim if succeeds { @spells(names, result) }

  names.map(written => @sound(written))
}

pub fn Alphabet.name(self, sound: Sound) -> Str { @printed_names[sound] }

// How many sounds have been named so far, including silence.
pub fn Alphabet.count(self) -> Size { @printed_names.size }

// The sounds that have been named since there were `count`, in the order that they first came up.
pub fn Alphabet.named_since(self, count: Size) -> [Text] { @printed_names[count..] }

// Ignores case and a final stress mark, so "AH0", "AH1" and "ah" are all one sound.
fn key_of(written: Str) -> Text { unicode.name_key(without_stress(written)) }

// Keeps case, but not a final stress mark or how an accent was typed.
fn spelling_of(written: Str) -> Text { unicode.nfc(without_stress(written)) }

fn without_stress(written: Str) -> Str {
  last = written.size - 1
  if last > 0 and written[last] is '0'..='2' { written[..last] } else { written }
}

test "case and stress don't make a different sound" {
  var alphabet = Alphabet.new(Accepted.of("aa ah ah3 0 ə"))
  sound = alphabet.sound("AH0")
  expect alphabet.sound(each("AH", "AH1", "ah2")) == sound
  expect alphabet.name(sound) == "AH"
  expect alphabet.sound(each("AA0", "AH3", "0", "ə")) != sound
  expect alphabet.sound("-") == silence
}

test "the case of an accented letter, or how it was typed, doesn't make a different sound" {
  var alphabet = Alphabet.new(Accepted.of("é e è ə"))
  sound = alphabet.sound("é")
  expect alphabet.sound(each("É", "e\u{301}", "E\u{301}1")) == sound
  expect alphabet.name(sound) == "é"
  expect alphabet.sound(each("e", "è", "ə")) != sound
}
