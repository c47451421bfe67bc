// Speech sounds. The input files name them, and the rest of the program uses their numbers.
import unicode

pub type Sound = Size

// What a dropped sound is heard as, and what an added one is heard in place of.
pub const silence: Sound = 0

// Every sound that the input files have named so far.
pub type Alphabet {
  names: List<Text> = ["-"],
  numbers: Map<Text, Sound> = Map.of_pairs([("-", silence)]),  // by `unicode.name_key`
}

pub fn Alphabet.new() -> Alphabet { Alphabet {} }

// Ignores case and a final stress mark, so "AH0", "AH1" and "ah" are all one sound.
pub fn Alphabet.sound(edit self, written: Str) -> Sound {
  name = without_stress(written)
  key = unicode.name_key(name)
  if @numbers.get(key) is some(known) { return known }
  sound = @names.size
  @numbers[key] = sound
  @names.push(name.upper_ascii())
  sound
}

pub fn Alphabet.name(self, sound: Sound) -> Str { @names[sound] }

// In the order that they were first named.
pub fn Alphabet.all_names(self) -> [Text] { @names }

fn without_stress(written: Str) -> Str {
  last = written.size - 1
  if last > 0 and written[last] is '0'..='2' { written[..last] } else { written }
}

test "case and stress don't make a different sound" {
  var alphabet = Alphabet.new()
  sound = alphabet.sound("AH0")
  expect alphabet.sound(each("AH", "AH1", "ah2")) == sound
  expect alphabet.name(sound) == "AH"
  expect alphabet.sound(each("AA0", "AH3", "0", "ə")) != sound
  expect alphabet.sound("-") == silence
}

test "nor does the case of an accented letter, or how it was typed" {
  var alphabet = Alphabet.new()
  sound = alphabet.sound("é")
  expect alphabet.sound(each("É", "e\u{301}", "E\u{301}1")) == sound
  expect alphabet.name(sound) == "é"
  expect alphabet.sound(each("e", "è", "ə")) != sound
}
