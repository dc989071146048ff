import test_tabs { css, open_tab }
import ../helpers { advice, swap, verdicts, words }

with test_tabs

test "the notes about one of the finds, and about bones that were apart, are read and checked" {
  tab = open_tab("/?wing=gallery&number=5")
  expect words(tab) == ["CLUB", "SONG", "RAM", "TICK"]
  expect tab.texts(css(".note p")) == [
    "At least one of the finds was something edible.",
    "The tail B belonged to something that holds things.",
    "The head R and the middle O came from different creatures.",
    "At least one of the finds was something you could wear.",
  ]
  expect verdicts(tab) == ["Disagrees", "Disagrees", "Agrees", "Disagrees"]

  swap(tab, "head CL", "head T")
  expect words(tab) == ["TUB", "SONG", "RAM", "CLICK"]
  expect verdicts(tab) == ["Disagrees", "Agrees", "Agrees", "Disagrees"]

  swap(tab, "middle O", "middle A")
  expect words(tab) == ["TUB", "SANG", "ROM", "CLICK"]
  expect verdicts(tab) == ["Disagrees", "Agrees", "Disagrees", "Disagrees"]
  expect advice(tab) == "1 skeleton isn't a word in the catalog."
}

test "a note about a word's length is read and checked" {
  tab = open_tab("/?wing=hall&number=1")
  expect tab.texts(css(".note p")).last() == "The head C belonged to a word of 3 letters."
  expect words(tab)[0] == "CANE" and verdicts(tab).last() == "Disagrees"
  swap(tab, "tail NE", "tail P")
  expect words(tab)[0] == "CAP" and verdicts(tab).last() == "Agrees"
}

test "agreeing with every note isn't a win while a skeleton isn't a word" {
  // The notes here only join B to N, and ST to G.
  tab = open_tab("/?wing=cabinet&number=2")
  swap(tab, "tail R", "tail G")
  expect words(tab) == ["STAG", "BEAN", "PUR"] and verdicts(tab) == ["Agrees", "Agrees"]
  expect tab.count(css(".beast, .report")) == 0
  swap(tab, "middle EA", "middle U")
  expect words(tab) == ["STAG", "BUN", "PEAR"] and tab.count(css(".beast")) == 3
}
