import ./model

expect is_word("goat") and is_word("carrot") and is_word("thus")
expect not is_word("") and not is_word("goa") and not is_word("zoat")

expect traits_of("pear") == [:edible, :plant]
expect traits_of("bat") == [:animal, :flier, :tool]
expect traits_of("thus").is_empty() and traits_of("zoat").is_empty()

expect is_showpiece("goat") and not is_showpiece("thus") and not is_showpiece("zoat")

test "every showpiece has something for its placard to say" {
  for word in showpieces { expect not traits_of(word).is_empty() }
}

expect labeled_words("a: x y\n\nb: z\n") == [("a", "x"), ("a", "y"), ("b", "z")]

test "every word is in lower case, and long enough for three chunks" {
  for word, _ in entries {
    expect word.size >= 3 and word.bytes.all(letter => letter is 'a'..='z')
  }
}

test "every trait is shared by enough words that it doesn't give one away" (each_trait: Trait) {
  expect entries.count((_, traits) => traits.has(each_trait)) >= 20
}

test "the words and their traits are those that the model reads, with no trait listed twice" {
  expect Set.of(entries.keys()) == model.known_words
  for word in model.known_words {
    expect is_word(word) and traits_of(word) == Trait.all.filter(it => model.has_trait(word, it))
  }
}

// A note only rules a word out fairly if the word really lacks the trait. So these are drawn up by
// meaning, and not from the data: whatever goes for one word of a family goes for them all.
const families: List<(Trait, Text)> = [
  (:edible, "milk coffee beer wine gin rum port stout mead punch"),
  (:edible, "goose geese duck turkey hen rabbit"),
  (:edible, "steak chop cutlet rib rump kidney"),
  (:animal, "horse mare steed nag stud dog hound mutt husky"),
  (:animal, "cod carp marlin tarpon louse lice nit"),
  (:plant, "bark husk peel rind pith sap pip pit"),
  (:plant, "twig branch stick log wood timber"),
  (:flier, "hawk falcon condor merlin gnat midge bug"),
  (:water, "boat ship cutter junk rudder keel hull mast sail"),
  (:water, "frog newt toad goose geese gander fish kipper"),
  (:worn, "coat mac fleece glove mitt hat topper belt girdle sling"),
  (:tool, "gun cannon bomb club cosh staff"),
  (:tool, "pencil pen pick dibble dibber"),
  (:container, "barrel keg tun drum basket creel sack sac"),
  (:music, "song ballad dirge psalm note key pitch"),
  (:vehicle, "boat ship cutter junk truck dumper tipper"),
  (:building, "shop store market mart stair step room lounge"),
  (:land, "stream brook beck field park lawn cliff bluff"),
  (:body, "beak bill skin hide pelt tummy tum head noggin leg shank"),
  (:sky, "frost rime snow slush wind gust draft"),
  (:person, "man bloke gent girl gal child brat youth"),
  (:person, "hunter killer singer dancer runner walker seller vendor"),
]

test "every word of a family has the family's trait" {
  lacking = families.flat_map(((kind, words)) => {
    words.words().list().filter(word => not traits_of(word).has(kind)).map(it => "{kind.name} {it}")
  })

  expect lacking == []
}
