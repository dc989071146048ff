// Reads the page as a player would, and turns what it says back into values for the model to judge.
// The wording is written out again here, so that a phrase can't drift away from its meaning.
import test_tabs { BrowserTab, css, open_tab }
import ./helpers { swap }
import ./rules/bones { Bone, Mount, Role }
import ./rules/catalog { Trait }
import ./rules/dig { Collection }
import ./rules/model
import ./rules/notes { Note }

pub fn open_collection(collection: Collection) -> BrowserTab {
  open_tab("/?wing={collection.wing.name}&number={collection.number}")
}

pub fn mounts_on(tab: BrowserTab) -> List<Mount> {
  tags = tab.texts(css(".bone .tag")).map(tag => tag.lower_ascii())
  List.filled_by(tags.size / 3, i => {
    Mount { head: tags[3 * i], middle: tags[3 * i + 1], tail: tags[3 * i + 2] }
  })
}

// The hints are included, and come first.
pub fn notes_on(tab: BrowserTab) -> List<Note> {
  tab.texts(css(".note p")).map(text => read_note(text) else panic("can't read \"{text}\""))
}

// Works the puzzle out from nothing but the bones and the sentences that the page shows.
pub fn answer_on(tab: BrowserTab) -> List<Mount> {
  written = notes_on(tab)
  fitting = model.word_groupings(mounts_on(tab)).filter(mounts => model.fits(mounts, written))
  expect fitting.size == 1
  fitting[0]
}

// Leaves each head where it is, and fetches its middle and its tail.
pub fn solve(tab: BrowserTab) {
  for plinth, wanted in answer_on(tab) {
    for role in [Role.middle, :tail] {
      (there, needed) = (mounts_on(tab)[plinth].letters(role), wanted.letters(role))
      if there == needed { continue }
      expect tab.count(css(".report")) == 0
      swap(tab, "{role.name} {there.upper_ascii()}", "{role.name} {needed.upper_ascii()}")
    }
  }
}

// The labels that a placard or the catalog should give a word.
pub fn labels_of(mount: Mount) -> List<Text> {
  Trait.all
    .filter(kind => model.has_trait(model.word(mount), kind))
    .map(kind => "{wording(kind).0}")
}

fn read_note(text: Str) -> Note? {
  sentence = try text.strip_suffix(".")
  if sentence.strip_prefix("At least one of the finds was ") is some(phrase) {
    return :present(try read_trait(phrase))
  }

  if sentence.strip_suffix(" were found together") is some(pair) {
    (first, second) = try read_pair(pair)
    return :together(first, second)
  }

  if sentence.strip_suffix(" came from different creatures") is some(pair) {
    (first, second) = try read_pair(pair)
    return :apart(first, second)
  }

  (subject, some(phrase)) = sentence.cut_text(" belonged to ") else return none
  bone = try read_bone(subject)
  if phrase.words().list() is ["a", "word", "of", count, "letters"] {
    return :measured(bone, try count.to_int())
  }

  :belonged(bone, try read_trait(phrase))
}

fn read_pair(text: Str) -> (Bone, Bone)? {
  (first, some(second)) = text.cut_text(" and ") else return none
  (try read_bone(first), try read_bone(second))
}

fn read_bone(text: Str) -> Bone? {
  ["The" | "the", role, letters] = text.words().list() else return none
  Bone { role: try Role.from_name(role), letters: letters.lower_ascii() }
}

fn read_trait(phrase: Str) -> Trait? { Trait.all.first_where(kind => wording(kind).1 == phrase) }

// A trait's label, and its phrase in a note.
table wording(kind: Trait) -> (Str, Str) {
  :edible    => ("edible", "something edible")
  :animal    => ("animal", "an animal")
  :plant     => ("plant", "a plant, or part of one")
  :flier     => ("flies", "something that flies")
  :water     => ("water", "something found in or on water")
  :worn      => ("worn", "something you could wear")
  :tool      => ("tool", "a tool or a weapon")
  :container => ("container", "something that holds things")
  :music     => ("musical", "something musical")
  :vehicle   => ("vehicle", "a vehicle")
  :building  => ("building", "a building, or part of one")
  :land      => ("landscape", "part of the landscape")
  :body      => ("body part", "a part of the body")
  :sky       => ("sky", "something of the sky or the weather")
  :person    => ("person", "a person")
}

test "the rules word each trait as the reader does" {
  for kind in Trait.all { expect (kind.label, kind.phrase) == wording(kind) }
}
