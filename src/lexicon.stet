// The pronunciation list, in the format of the CMU Pronouncing Dictionary.
import unicode
import ./lines
import ./sounds { Alphabet, Sound, silence }

pub type Pronunciation = List<Sound> where it.size > 0 and not it.has(silence)

// All the ways to say one word.
pub type Word = List<Pronunciation> where it.size > 0

pub type NoSounds {}

NoSounds is Shown {
  fn text(self) -> LogLine { "expected a word and its sounds, as in: undo AH N D UW" }
}

// The one word of CMUdict 0.7b that isn't UTF-8.
const deja_in_latin1: [u8] = ['D', 0xc9, 'J', 0xc0]

// The keys are made by `unicode.name_key`, as a command's words are.
pub type Lexicon { pub readonly entries: Map<Text, Word> = Map() }

pub fn Lexicon.new() -> Lexicon { Lexicon {} }

// Reads a line such as "undo AH0 N D UW1". A word that's listed again gains a pronunciation.
pub fn Lexicon.add_line(edit self, line: [u8], edit alphabet: Alphabet) {
  // A later line or list never takes a pronunciation away.
  claim every key, word in old @entries {
    @entries.get(key) is some(now) and word.is_prefix_of(now)
  }

  // Every listed pronunciation counts, however many the word has already.
  claim if succeeds { @has_entry(unicode.words(content(line)), alphabet) }

  // A line is only taken if every field after the word is an accepted sound.
  claim if succeeds {
    every at, name in unicode.words(content(line)) {
      at == 0 or (old alphabet).accepted.allows(name)
    }
  }

  text = content(line)
  fields = unicode.words(text)
  if fields.is_empty() { return }
  if fields.size == 1 { fail NoSounds {} }
  pronunciation = alphabet.sounds(fields[1..])
  if pronunciation.has(silence) { fail sounds.Problem.dash }

  key = key_of(fields[0])
  if edit @entries.get(key) is some(word) {
    word.push_unique(pronunciation)
  } else {
    @entries[key] = [pronunciation]
  }
}

// The first field's word can be said with just the sounds that the other fields name.
spec fn Lexicon.has_entry(self, fields: [Str], alphabet: Alphabet) -> Bool {
  first = fields.first() else return true
  @entries.get(key_of(first)) is some(word)
    and any way in word { alphabet.spells(fields[1..], way) }
}

// Returns none if any of the words isn't listed.
pub fn Lexicon.pronounce(self, keys: [Text]) -> List<Word>? {
  claim (result is none) == keys.any(key => not @entries.has(key))
  claim if result is some(words) {
    words.size == keys.size and every at, key in keys { @entries.get(key) == words[at] }
  }

  var words = List<Word>()
  for key in keys { words.push(try @entries.get(key)) }
  words
}

// What a line says, without either kind of comment.
fn content(line: [u8]) -> Text {
  if line.strip_prefix(deja_in_latin1) is some(rest) { return "DÉJÀ{lines.content(rest)}" }
  text = lines.content(line)
  if text.starts_with(";;;") { "" } else { text }
}

// Ignores case, and the number that marks another pronunciation.
fn key_of(entry: Str) -> Text { unicode.name_key(without_variant_number(entry)) }

// CMUdict writes a word's second pronunciation under "word(2)".
fn without_variant_number(entry: Str) -> Str {
  inner = entry.strip_suffix(")") else return entry
  (word, number) = inner.cut_last('(')
  if number?.parse_digits(10) is not none { word } else { entry }
}
