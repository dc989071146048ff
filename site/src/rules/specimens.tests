import ./model

test "every specimen is a word that a note could say something about" {
  for mount in short + long { expect mount.is_word() and not mount.traits().is_empty() }
}

test "no word is a specimen twice" {
  expect Set.of((short + long).map(mount => mount.spelling())).size == short.size + long.size
}

// Otherwise the catalog could list a word twice, or a player could have the right words and not
// win.
test "the specimens' bones never spell one word in two ways" {
  pool = if each(false, true) { long } else { short }
  var seen = Set<Text>()
  for head in Set.of(model.column(pool, :head)) {
    for middle in Set.of(model.column(pool, :middle)) {
      for tail in Set.of(model.column(pool, :tail)) {
        spelling = "{head}{middle}{tail}"
        expect not (seen.has(spelling) and catalog.is_word(spelling))
        seen.add(spelling)
      }
    }
  }
}

expect hue_of(Mount { head: "fr", middle: "o", tail: "g" }) == :green
expect hue_of(Mount { head: "ca", middle: "rr", tail: "ot" }) == :orange
expect hue_of(Mount { head: "th", middle: "u", tail: "s" }) is none
