// Keeps slurs and swearing off the plinths, where any three bones can end up side by side.
import ./bones { Mount, are_bones_in }

// The lists are in ROT13, so that nobody has to read them.
const rude_file: Str = embed "data/rude.txt"
const avoided_file: Str = embed "data/avoided.txt"
const rude_words: Set<Text> = read_list(rude_file)
const avoided_words: Set<Text> = read_list(avoided_file)

pub spec fn is_rude(mount: Mount) -> Bool { rude_words.has(mount.spelling()) }

pub fn can_spell_something_rude(mounts: [Mount]) -> Bool { can_spell_any(mounts, rude_words) }

pub proof fn no_skeleton_is_rude(mounts: [Mount], originals: [Mount]) {
  require are_bones_in(mounts, originals) and not can_spell_something_rude(originals)
  claim every mount in mounts { not is_rude(mount) }
}

// The search steers around just some of the rude words. Adding to those would change its course,
// and so put other puzzles in rooms that have nothing wrong with them.
pub fn is_avoided(mounts: [Mount]) -> Bool { can_spell_any(mounts, avoided_words) }

fn can_spell_any(mounts: [Mount], words: Set<Text>) -> Bool {
  mounts.any(first => mounts.any(second => mounts.any(third => {
    words.has("{first.head}{second.middle}{third.tail}")
  })))
}

fn read_list(file: Str) -> Set<Text> { Set.of(file.words().list().map(word => rot13(word))) }

fn rot13(word: Str) -> Text {
  word.bytes.map(letter => (letter - 'a' + 13) % 26 + 'a').utf8_lossy()
}
