// Which telegram a press of Hint sends. rules/hints.tests checks that against a model in every
// room, and hint_notice.tests has the presses that send none.
import test_tabs { css, open_tab }
import ./helpers {
  circled, crossed, explain, on_worksheet, solve_first_collection, swap, telegrams, verdicts, words,
}
import ./reader

with test_tabs

test "a hint is a true note that the skeletons disagree with, and Start over keeps it" {
  tab = open_tab("/")
  tab.click("Hint")
  expect tab.texts(css(".telegram p")) == ["The head D and the middle U were found together."]
  expect verdicts(tab).first() == "Disagrees"
  swap(tab, "head CL", "head D")
  expect verdicts(tab).first() == "Agrees"

  swap(tab, "tail WN", "tail CK")
  tab.click("Start over")
  expect words(tab) == ["CLUB", "CROCK", "DAWN"] and tab.count(css(".telegram")) == 1
}

test "the hints run out without repeating themselves or the notes" {
  tab = open_tab("/")
  while tab.is_enabled("Hint") { tab.click("Hint") }

  // All six pairs start out wrong, and the first field note already joins CR to A.
  expect tab.count(css(".telegram")) == 5
  expect Set.of(tab.texts(css(".note p"))).size == 8
}

test "when the steps run out, a hint passes over the word that they circled, and gets them going" {
  set_time_limit(2m)
  tab = open_tab("/?wing=gallery&number=225")
  on_worksheet(tab, List.filled(7, "Explain a step"))
  tab.click("Hint")
  expect telegrams(tab) == ["head B and the middle A"]
  tab.click("Catalog")
  expect circled(tab) == "PEAR"
  expect explain(tab, 1) == [
    "Crossed out BOOK and MAT, because a telegram says, "
      + "“The head B and the middle A were found together.”",
  ]
  _ = explain(tab, 3)
  expect circled(tab) == "BAT MOLE PEAR ROOK"
  tab.click("Close")
  reader.solve(tab)
  expect tab.has_text(css(".report"), "With 12 hints,")
}

test "a circled word's pairs are passed over until its circle is cleared" {
  tab = open_tab("/")
  on_worksheet(tab, ["Circle DUCK"])
  tab.click("Hint")
  tab.click("Hint")
  on_worksheet(tab, ["Circle DUCK"])
  tab.click("Hint")
  given: List<Text> = [
    "head D and the middle U",
    "middle O and the tail WN",
    "head CL and the middle O",
  ]
  expect telegrams(tab) == given
  tab.reload()
  expect telegrams(tab) == given
}

test "a wrong circle passes over just the pair that it has both bones of, and stays" {
  tab = open_tab("/")
  on_worksheet(tab, ["Circle CLUCK"])
  tab.click("Hint")
  tab.click("Hint")
  expect telegrams(tab) == ["head CL and the middle O", "head D and the middle U"]
  tab.click("Catalog")
  expect circled(tab) == "CLUCK" and crossed(tab) == ""
}

test "a hint ignores crosses and dimming, and a pair whose bones are in two circled words" {
  tab = open_tab("/")
  on_worksheet(tab, ["Cross out DUCK", "Circle CLUB"])
  if each(false, true) { on_worksheet(tab, ["Circle DAWN"]) }
  tab.click("Hint")
  expect telegrams(tab) == ["head D and the middle U"]
}

test "the H key passes over a circled word, and a pair that's together on a plinth" {
  tab = open_tab("/")
  swap(tab, "middle U", "middle O")
  expect words(tab) == ["CLOB", "CRUCK", "DAWN"]
  on_worksheet(tab, ["Circle DUCK"])
  tab.press("h")
  expect telegrams(tab) == ["middle O and the tail WN"]
}

test "a telegram stays when its word is circled, and a pair that's passed over isn't counted" {
  tab = open_tab("/")
  tab.click("Hint")
  on_worksheet(tab, ["Circle DUCK"])
  expect telegrams(tab) == ["head D and the middle U"]
  tab.reload()
  expect telegrams(tab) == ["head D and the middle U"]
  tab.click("Hint")
  expect telegrams(tab) == ["head CL and the middle O", "head D and the middle U"]
  solve_first_collection(tab)
  expect tab.has_text(css(".report"), "With 2 hints, it took you 3 swaps.")
}

test "a hint passes over several circled words" {
  set_time_limit(2m)
  tab = open_tab("/?wing=rotunda&number=17")
  on_worksheet(tab, ["Circle WAVE", "Circle MAID", "Circle GOOSE"])
  tab.click("Hint")
  expect telegrams(tab) == ["head B and the middle EA"]
}

test "a hint passes over the one word that thirteen steps circle in Great Hall 122" {
  set_time_limit(2m)
  tab = open_tab("/?wing=hall&number=122")
  on_worksheet(tab, List.filled(13, "Explain a step"))
  tab.click("Hint")
  expect telegrams(tab) == ["head M and the middle O"]
  tab.click("Catalog")
  expect circled(tab) == "BEET"
}

test "a circled pair is given if there's no other, and the notebook has no pair to bring together" {
  tab = open_tab("/")
  on_worksheet(tab, ["Circle DUCK", "Circle CLOWN", "Circle CRAB"])

  // This mends the one note that joins two bones, CR and A.
  swap(tab, "middle O", "middle A")
  tab.click("Hint")
  expect telegrams(tab) == ["head D and the middle U"]

  // That telegram is something to do, so no more is spent until it's done.
  tab.click("Hint")
  expect telegrams(tab).size == 1
  swap(tab, "head CL", "head D")
  tab.click("Hint")
  expect telegrams(tab) == ["middle U and the tail CK", "head D and the middle U"]
}

test "the Hint button doesn't show whether a full set of circles is right" {
  tab = open_tab("/")
  chosen = each(["DUCK", "CLOWN", "CRAB"], ["CLUB", "CROCK", "DAWN"])
  for word in chosen { on_worksheet(tab, ["Circle {word}"]) }
  expect tab.is_enabled("Hint")
}
