import ./model

expect is_word("goat") and is_word("carrot") and is_word("thus")
expect not is_word("") and not is_word("goa") and not is_word("zoat")

expect traits_of("pear") == [:edible, :plant]
expect traits_of("bat") == [:animal, :flier, :tool]
expect traits_of("thus").is_empty() and traits_of("zoat").is_empty()

expect labeled_words("a: x y\n\nb: z\n") == [("a", "x"), ("a", "y"), ("b", "z")]

test "every word is in lower case, and long enough for three chunks" {
  for word, _ in entries {
    expect word.size >= 3 and word.bytes.all(letter => letter is 'a'..='z')
  }
}

test "every trait is shared by enough words that it doesn't give one away" (each_trait: Trait) {
  expect entries.count((_, traits) => traits.has(each_trait)) >= 20
}

test "the words and their traits are those that the model reads, with no trait listed twice" {
  expect Set.of(entries.keys()) == model.known_words
  for word in model.known_words {
    expect is_word(word) and traits_of(word) == Trait.all.filter(it => model.has_trait(word, it))
  }
}
