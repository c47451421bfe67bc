// What the report holds, and in which order. The report module puts each block into words.
import ./collisions { Collision, Damage }
import ./commands { Command }
import ./vocabulary { Unchecked }

pub type Section = collisions(Damage) | unchecked

pub type Block =
  | heading(Section)
  | collision(position: Size)                          // its position among those that were found
  | unknown_word(word: Text, commands: List<Command>)  // with the commands that it keeps unchecked
  | blank_line
  | totals

// The last heading among these blocks, which is the one that the next block would be under.
pub spec fn current_section(blocks: [Block]) -> Section? {
  last = blocks.last() else return none
  if last is :heading(section) { section } else { current_section(blocks[..blocks.size - 1]) }
}

pub spec fn collision_positions(blocks: [Block]) -> [Int] {
  blocks.flat_map(block => if block is :collision(position) { [Int(position)] } else { [] })
}

pub spec fn users_of(word: Text, unchecked: [Unchecked]) -> [Command] {
  unchecked.filter(entry => entry.unknown_words.has(word)).map(entry => entry.command)
}

// Each block is a real finding, and is under the right heading.
pub spec fn are_in_place(blocks: [Block], found: [Collision], unchecked: [Unchecked]) -> Bool {
  every at, block in blocks {
    belongs_in(current_section(blocks[..at]), block, found, unchecked)
  }
}

pub spec fn belongs_in(
  section: Section?,
  block: Block,
  found: [Collision],
  unchecked: [Unchecked],
) -> Bool {
  match block {
    :collision(position) => position < found.size
      and section is some(:collisions(damage))
      and damage == found[position].damage()
    :unknown_word(word, commands) =>
      section is some(:unchecked) and commands.size > 0 and commands == users_of(word, unchecked)
    :heading(_) | :blank_line | :totals => true
  }
}

pub spec fn names_word(blocks: [Block], word: Text) -> Bool {
  any block in blocks { block is :unknown_word(named, _) and named == word }
}

// `found` is in order of rank, so each heading comes up once.
pub fn of(found: [Collision], unchecked: [Unchecked]) -> List<Block> {
  // Each collision is there once, in the order that it was given.
  claim collision_positions(result) == range_list(0, found.size)
  claim every entry in unchecked {
    every word in entry.unknown_words { names_word(result, word) }
  }

  claim are_in_place(result, found, unchecked)

  var blocks = List<Block>()
  for at, collision in found {
    invariant collision_positions(blocks) == range_list(0, at)
      and are_in_place(blocks, found, unchecked)
    invariant if at > 0 {
      current_section(blocks) == some(Section.collisions(found[at - 1].damage()))
    }

    if at == 0 or found[at - 1].damage() != collision.damage() {
      blocks.push(:heading(:collisions(collision.damage())))
    }

    blocks.push(:collision(at))
  }

  if not unchecked.is_empty() {
    blocks.push(:heading(:unchecked))
    users = users_by_word(unchecked)
    for word, commands in users {
      invariant collision_positions(blocks) == range_list(0, found.size)
        and are_in_place(blocks, found, unchecked)
      invariant current_section(blocks) is some(:unchecked)
      invariant every done, _ in users { _rest.has(done) or names_word(blocks, done) }

      blocks.push(:unknown_word(word, commands))
    }

    blocks.push(:blank_line)
  }

  blocks.push(:totals)
  blocks
}

// The words are in the order that they first come up.
fn users_by_word(unchecked: [Unchecked]) -> Map<Text, List<Command>> {
  claim every word: Text { result.has(word) == (users_of(word, unchecked).size > 0) }
  claim every entry in unchecked {
    every word in entry.unknown_words { result.has(word) }
  }

  claim every word, commands in result { commands == users_of(word, unchecked) }

  var users = Map<Text, List<Command>>()
  for at, entry in unchecked {
    invariant every word: Text {
      users.has(word) == (users_of(word, unchecked[..at]).size > 0)
    }

    invariant every word, commands in users { commands == users_of(word, unchecked[..at]) }

    add_user(edit users, entry)
  }

  users
}

fn add_user(edit users: Map<Text, List<Command>>, entry: Unchecked) {
  claim every word: Text {
    if entry.unknown_words.has(word) {
      users.get(word) is some(commands)
        and commands == ((old users).get(word) else []) + [entry.command]
    } else {
      users.get(word) == (old users).get(word)
    }
  }

  for word in Set.of(entry.unknown_words) { users.get_or_insert(word, []).push(entry.command) }
}
