// The museum's built-in words, and what it knows about each of them.

// Something that a field note can say about a word. A word has a trait if any everyday sense of it
// does, so BAT is both an animal and a tool.
pub table Trait | label: Str  | phrase: Str {
  edible        | "edible"    | "something edible"
  animal        | "animal"    | "an animal"
  plant         | "plant"     | "a plant, or part of one"
  flier         | "flies"     | "something that flies"
  water         | "water"     | "something found in or on water"
  worn          | "worn"      | "something you could wear"
  tool          | "tool"      | "a tool or a weapon"
  container     | "container" | "something that holds things"
  music         | "musical"   | "something musical"
  vehicle       | "vehicle"   | "a vehicle"
  building      | "building"  | "a building, or part of one"
  land          | "landscape" | "part of the landscape"
  body          | "body part" | "a part of the body"
  sky           | "sky"       | "something of the sky or the weather"
  person        | "person"    | "a person"
}

const word_file: Str = embed "data/words.txt"
const trait_file: Str = embed "data/traits.txt"
const showpiece_file: Str = embed "data/showpieces.txt"
const entries: Map<Text, List<Trait>> = read_entries()
const showpieces: Set<Text> = Set.of(showpiece_file.words().list().map(word => "{word}"))

pub fn is_word(spelling: Str) -> Bool { entries.has(spelling) }

// Something that isn't a word has no traits.
pub fn traits_of(spelling: Str) -> List<Trait> { entries.get(spelling) else [] }

// Whether a word makes a good exhibit, as GOAT does and THUS doesn't. The search for a collection
// goes by this and not by traits, so that a trait can be corrected without moving any bones.
pub fn is_showpiece(spelling: Str) -> Bool { showpieces.has(spelling) }

fn read_entries() -> Map<Text, List<Trait>> {
  var found = Map<Text, List<Trait>>()
  for word in word_file.words() { found[word] = [] }
  for (label, word) in labeled_words(trait_file) {
    known = Trait.from_name(label) else panic("{label} isn't a trait")
    if not found.has(word) { panic("{word} has a trait, but isn't in words.txt") }
    found.get_or_insert(word, []).push(known)
  }

  found
}

// Reads lines such as "edible: pear plum", and pairs each word with the label of its line.
pub fn labeled_words(file: Str) -> List<(Text, Text)> {
  var pairs = List<(Text, Text)>()
  for line in file.lines() {
    (label, some(words)) = line.cut(':') else continue
    for word in words.words() { pairs.push((label, word)) }
  }

  pairs
}
