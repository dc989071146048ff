test "every specimen is a word that a note could say something about" {
  for mount in short + long { expect mount.is_word() and not mount.traits().is_empty() }
}

test "no word is a specimen twice" {
  expect Set.of((short + long).map(mount => mount.spelling())).size == short.size + long.size
}

expect hue_of(Mount { head: "fr", middle: "o", tail: "g" }) == :green
expect hue_of(Mount { head: "ca", middle: "rr", tail: "ot" }) == :orange
expect hue_of(Mount { head: "th", middle: "u", tail: "s" }) is none
