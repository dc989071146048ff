// A slow, plain model of the game, written from SPEC.md. It uses the program's types and its data
// files, but calls none of its functions, so that a slip in one of them can't be in both.
import ./bones { Bone, Mount, Role }
import ./catalog { Trait }
import ./notes { Note }

const word_file: Str = embed "data/words.txt"
const trait_file: Str = embed "data/traits.txt"
const rude_file: Str = embed "data/rude.txt"
const rude_words: Set<Text> = Set.of(rude_file.words().list().map(word => rot13(word)))
pub const known_words: Set<Text> = Set.of(word_file.words().list().map(word => "{word}"))

// Each fact reads like "edible: pear".
const facts: Set<Text> = Set.of(trait_file.lines().flat_map(line => facts_in(line)))

fn facts_in(line: Str) -> List<Text> {
  if line.is_blank() { return [] }
  parts = line.words().list()
  parts[1..].map(word => "{parts[0]} {word}")
}

pub fn word(mount: Mount) -> Text { mount.head + mount.middle + mount.tail }

pub fn is_word(mount: Mount) -> Bool { known_words.has(word(mount)) }

pub fn has_trait(spelling: Str, kind: Trait) -> Bool { facts.has("{kind.name}: {spelling}") }

// The bones of one role, from the first plinth to the last.
pub fn column(mounts: [Mount], role: Role) -> List<Text> {
  mounts.map(mount => match role {
    :head => "{mount.head}"
    :middle => "{mount.middle}"
    :tail => "{mount.tail}"
  })
}

fn owner(bone: Bone, mounts: [Mount]) -> Mount {
  mounts[column(mounts, bone.role).find(bone.letters) else panic("the bone isn't on show")]
}

pub fn is_true(note: Note, mounts: [Mount]) -> Bool {
  match note {
    :together(first, second) => owner(first, mounts) == owner(second, mounts)
    :apart(first, second) => owner(first, mounts) != owner(second, mounts)
    :belonged(bone, kind) => has_trait(word(owner(bone, mounts)), kind)
    :measured(bone, letters) => word(owner(bone, mounts)).char_count() == letters
    :present(kind) => mounts.count(mount => has_trait(word(mount), kind)) >= 1
  }
}

pub fn fits(mounts: [Mount], notes: [Note]) -> Bool {
  mounts.all(mount => is_word(mount)) and notes.all(note => is_true(note, mounts))
}

// Every order of the middles and the tails, whether or not they make words.
pub fn every_grouping(mounts: [Mount]) -> List<List<Mount>> {
  orders = permutations(mounts.size)
  orders.flat_map(middles => orders.map(tails => List.filled_by(mounts.size, i => Mount {
    head: mounts[i].head,
    middle: mounts[middles[i]].middle,
    tail: mounts[tails[i]].tail,
  })))
}

pub fn permutations(size: Int) -> List<List<Int>> {
  if size == 0 { return [[]] }
  permutations(size - 1)
    .flat_map(order => List.filled_by(size, at => { order[..at] + [size - 1] + order[at..] }))
}

// Those of `every_grouping` that are all words. It gives up on a skeleton as soon as it isn't one,
// which is quick enough to try on the whole museum.
pub fn word_groupings(mounts: [Mount]) -> List<List<Mount>> {
  if mounts.is_empty() { return [[]] }
  var found = List<List<Mount>>()
  for with_middle in 0..mounts.size {
    for with_tail in 0..mounts.size {
      first = Mount {
        ..mounts[0],
        middle: mounts[with_middle].middle,
        tail: mounts[with_tail].tail,
      }

      if not is_word(first) { continue }
      var rest: List<Mount> = mounts
      rest[with_middle].middle = mounts[0].middle
      rest[with_tail].tail = mounts[0].tail
      for others in word_groupings(rest[1..]) { found.push([first] + others) }
    }
  }

  found
}

// Every word that these bones can spell, in alphabetical order within each head.
pub fn spellable(mounts: [Mount]) -> List<Mount> {
  var found = List<Mount>()
  for first in mounts {
    for second in mounts {
      for third in mounts {
        mount = Mount { head: first.head, middle: second.middle, tail: third.tail }
        if is_word(mount) { found.push(mount) }
      }
    }
  }

  found.sorted_by(mount => ("{mount.head}", word(mount)))
}

// Whatever a placard could read, whether or not it's a word.
pub fn spellings(mounts: [Mount]) -> List<Text> {
  (heads, middles, tails) = (column(mounts, :head), column(mounts, :middle), column(mounts, :tail))
  heads.flat_map(head => middles.flat_map(middle => tails.map(tail => head + middle + tail)))
}

// Rude words are written in ROT13, in the tests as in the game's list.
pub fn rot13(text: Str) -> Text {
  text.bytes.map(letter => if letter < 'n' { letter + 13 } else { letter - 13 }).utf8_lossy()
}

pub fn can_be_rude(mounts: [Mount]) -> Bool { spellings(mounts).any(it => rude_words.has(it)) }
