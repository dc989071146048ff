// Keeps slurs and swearing off the plinths, where any three bones can end up side by side.
import ./bones { Mount }

// The list is in ROT13, so that nobody has to read it.
const unprintable_file: Str = embed "data/unprintable.txt"
const unprintable: Set<Text> = Set.of(unprintable_file.words().list().map(word => rot13(word)))

pub fn can_spell_something_rude(mounts: [Mount]) -> Bool {
  mounts.any(first => mounts.any(second => mounts.any(third => {
    unprintable.has("{first.head}{second.middle}{third.tail}")
  })))
}

fn rot13(word: Str) -> Text {
  word.bytes.map(letter => (letter - 'a' + 13) % 26 + 'a').utf8_lossy()
}
