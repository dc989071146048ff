import test_tabs { BrowserTab, css, open_tab }
import ../helpers { advice, swap, verdicts, words }
import ../reader { answer_on, mounts_on, notes_on, open_collection, solve }
import ../rules/catalog { Trait }
import ../rules/dig { Collection, Wing }

with test_tabs

// The notes that have a tick, counting from 1.
fn ticked(tab: BrowserTab) -> List<Int> {
  marks = verdicts(tab)
  List.filled_by(marks.size, i => i + 1).filter(place => marks[place - 1] == "Agrees")
}

test "the notes about one of the finds, and about bones that were apart, are read and checked" {
  tab = open_tab("/?wing=gallery&number=5")
  expect words(tab) == ["CLUB", "SONG", "RAM", "TICK"]
  expect tab.texts(css(".note p")) == [
    "At least one of the finds was something edible.",
    "The middle A and the tail CK came from different creatures.",
    "The head CL and the tail M were found together.",
    "At least one of the finds was something you could wear.",
    "The tail NG belonged to something you could wear.",
    "The head S belonged to something you could wear.",
  ]
  expect ticked(tab) == [2]

  swap(tab, "head CL", "head R")
  expect words(tab) == ["RUB", "SONG", "CLAM", "TICK"] and ticked(tab) == [1, 2, 3]

  swap(tab, "tail NG", "tail CK")
  expect words(tab) == ["RUB", "SOCK", "CLAM", "TING"] and ticked(tab) == [1, 2, 3, 4, 6]

  swap(tab, "middle A", "middle O")
  expect words(tab) == ["RUB", "SACK", "CLOM", "TING"] and ticked(tab) == [3]
  expect advice(tab) == "1 skeleton isn't a word in the catalog."
}

test "a note about a word's length is read and checked" {
  tab = open_tab("/?wing=hall&number=1")
  expect tab.texts(css(".note p")).last() == "The head C belonged to a word of 3 letters."
  expect words(tab)[0] == "CANE" and verdicts(tab).last() == "Disagrees"
  swap(tab, "tail NE", "tail P")
  expect words(tab)[0] == "CAP" and verdicts(tab).last() == "Agrees"
}

test "agreeing with every note isn't a win while a skeleton isn't a word" {
  // The notes here only join B to N, and ST to G.
  tab = open_tab("/?wing=cabinet&number=2")
  swap(tab, "tail R", "tail G")
  expect words(tab) == ["STAG", "BEAN", "PUR"] and verdicts(tab) == ["Agrees", "Agrees"]
  expect tab.count(css(".beast, .report")) == 0
  swap(tab, "middle EA", "middle U")
  expect words(tab) == ["STAG", "BUN", "PEAR"] and tab.count(css(".beast")) == 3
}

fn first_collection_with(is_wanted: fn(Note) -> Bool) -> Collection {
  for number in 1..=dig.collections_per_wing {
    collection = Collection { wing: :cabinet, number }
    if collection.dig().notes.any(note => is_wanted(note)) { return collection }
  }

  panic("no collection in the Cabinet has such a note")
}

test "the sentences about each trait lead a reader to the originals" {
  set_time_limit(2m)
  kind = Trait.all[each(0..Trait.all.size)]
  for collection in [
    first_collection_with(note => note is :belonged(_, named) and named == kind),
    first_collection_with(note => note == :present(kind)),
  ] {
    (tab, found) = (open_collection(collection), collection.dig())
    expect notes_on(tab) == found.notes
    expect Set.of(answer_on(tab)) == Set.of(found.originals)
    tab.close()
  }
}

// The tests dig natively and the page digs in JavaScript, and they have to find the same puzzle.
test "in each wing, a reader who follows the sentences wins" {
  set_time_limit(2m)
  collection = Collection { wing: Wing.all[each(0..Wing.all.size)], number: 500 }
  (tab, found) = (open_collection(collection), collection.dig())
  expect mounts_on(tab) == found.start and notes_on(tab) == found.notes
  solve(tab)
  expect tab.count(css(".report")) == 1 and Set.of(mounts_on(tab)) == Set.of(found.originals)
}

test "an answer that a player could fairly give is ruled out by a note that it really breaks" {
  tab = open_tab("/?wing=cabinet&number=451")
  swap(tab, "head P", "head H")
  expect words(tab) == ["BOOT", "HIP", "PEEL"]

  // A peel is part of a plant, so a note about plants can't be the only one with a cross.
  crossed = verdicts(tab).map(it => it == "Disagrees")
  sentences = tab.texts(css(".note p"))
  expect any i, sentence in sentences { crossed[i] and not sentence.contains("a plant") }
}
