import test_tabs { BrowserTab, css, open_tab }
import ../helpers {
  circled, counts_left, crossed, explain, open_worksheet, reason, saved_text, swap, words,
}
import ../reader

with test_tabs

fn report(tab: BrowserTab) -> List<Text> { tab.texts(css(".report h2, .report p")) }

const first_step = "Crossed out CLACK, CROCK, CROWN, DAB and DAWN, because a note says, "
  + "“The head CR and the middle A were found together.”"

test "six steps circle the first collection's words, and count as six hints" {
  tab = open_worksheet("/")
  expect explain(tab, 3) == [
    first_step,
    "Crossed out CRACK, because a note says, “The head CR belonged to something edible.”",
    "Crossed out DOCK, DOWN and DUB, because a note says, “The head D belonged to an animal.”",
  ]
  expect crossed(tab) == "CLACK CRACK CROCK CROWN DAB DAWN DOCK DOWN DUB"
  expect explain(tab, 4) == [
    "Circled CRAB, the only word left for the head CR.",
    "Circled DUCK, the only word left for the head D.",
    "Circled CLOWN, the only word left for the head CL.",
    "Every word is circled. Now swap the bones.",
  ]
  expect circled(tab) == "CLOWN CRAB DUCK"

  tab.click("Close")
  expect words(tab) == ["CLUB", "CROCK", "DAWN"] and tab.count(css(".telegram")) == 0
  helpers.solve_first_collection(tab)
  expect report(tab)
    == ["Restored!", "With 6 hints, it took you 3 swaps. It can't be done in fewer."]
  tab.click("Catalog")
  expect tab.is_disabled("Explain a step") and reason(tab) == ""

  tab.click("Close")
  tab.click("Play again")
  helpers.solve_first_collection(tab)
  expect report(tab)[0] == "A flawless restoration!"
}

test "mistakes are cleared first, one at a time, in alphabetical order" {
  tab = open_worksheet("/")
  tab.click("Cross out DUCK")
  tab.click("Circle CLUB")
  expect reason(tab) == ""
  expect explain(tab, 1) == ["Cleared the circle on CLUB. That mark was a mistake."]
  expect crossed(tab) == "DUCK" and circled(tab) == ""
  expect explain(tab, 2) == ["Cleared the cross on DUCK. That mark was a mistake.", first_step]
  tab.click("Close")
  helpers.solve_first_collection(tab)
  expect report(tab)[1].starts_with("With 3 hints,")
}

test "a telegram is quoted first, and neither Undo, Start over nor Clear marks forgets the step" {
  tab = open_tab("/")
  tab.click("Hint")
  tab.click("Catalog")
  expect explain(tab, 1) == [
    "Crossed out CLUB, CLUCK, DAB, DAWN, DOCK and DOWN, because a telegram says, "
      + "“The head D and the middle U were found together.”",
  ]
  tab.click("Close")
  swap(tab, "head CL", "head D")
  tab.click("Undo")
  swap(tab, "tail B", "tail WN")
  tab.click("Start over")
  tab.reload()
  tab.click("Catalog")
  expect crossed(tab) == "CLUB CLUCK DAB DAWN DOCK DOWN"

  tab.visit("/?wing=cabinet&number=2")
  tab.click("Catalog")
  expect crossed(tab) == "" and circled(tab) == ""
  tab.visit("/?wing=cabinet&number=1")
  tab.click("Catalog")
  tab.click("Clear marks")
  expect counts_left(tab) == ["CL 5 left", "CR 4 left", "D 6 left"]
  tab.click("Close")
  helpers.solve_first_collection(tab)
  expect report(tab)[1].starts_with("With 2 hints, it took you 3 swaps.")
}

test "the newest telegram is on top and is quoted first, and a reason outlasts Close" {
  tab = open_tab("/")
  notes = tab.texts(css(".note p"))
  tab.click("Hint")
  tab.click("Hint")
  newer = "The middle U and the tail CK were found together."
  older = "The head D and the middle U were found together."
  expect notes.size == 3 and tab.texts(css(".note p")) == [newer, older] + notes

  tab.click("Catalog")
  quoted = "Crossed out CLACK, CLOCK, CLUB, CRACK, CROCK, DOCK and DUB, because a telegram says, "
    + "“{newer}”"
  expect explain(tab, 1) == [quoted] and crossed(tab) == "CLACK CLOCK CLUB CRACK CROCK DOCK DUB"
  tab.click("Close")
  tab.click("Catalog")
  expect reason(tab) == quoted
  expect explain(tab, 1)
    == ["Crossed out CLUCK, DAB, DAWN and DOWN, because a telegram says, “{older}”"]
}

test "a head and a tail with the same letters are different bones, and a note can be a need" {
  tab = open_worksheet("/?wing=cabinet&number=51")
  expect explain(tab, 3)[2] == "Circled CHIP, the only word left for the middle I."
  dimmed = tab.texts(css(".is-dimmed strong"))
  expect dimmed.has("TAP") and not dimmed.has("PAN")
  expect explain(tab, 1) == [
    "Crossed out PUN and TAB, because the note about something that holds things needs PAN or TUB. "
      + "Whichever it is takes a bone from those words.",
  ]
}

test "a word is crossed out if it would leave a bone with no word" {
  expect explain(open_worksheet("/?wing=cabinet&number=5"), 6)[5]
    == "Crossed out RAM and ROOT, because the head BR needs BRAT or BROOM. "
      + "Whichever it is takes a bone from those words."
}

test "when there's no simple step, nothing changes and nothing is counted" {
  tab = open_worksheet("/?wing=gallery&number=225")
  _ = explain(tab, 7)
  saved = saved_text(tab)
  expect explain(tab, 1) == ["There's no simple step from here. Try a hint."]
  expect helpers.words_that_are(tab, ["left", "circled"]) == "BAT BOOK MAT MOLE PEAR ROLE ROOK"
  expect circled(tab) == "PEAR" and saved_text(tab) == saved
  tab.click("Close")
  reader.solve(tab)
  expect report(tab)[1].starts_with("With 7 hints,")
}

test "ten steps finish Rotunda 17" {
  reasons = explain(open_worksheet("/?wing=rotunda&number=17"), 11)
  expect reasons[4..10].map(it => copy it.cut(',').0)
    == ["GOOSE", "MAID", "CRUST", "HORSE", "BEAN", "WAVE"].map(word => "Circled {word}")
  expect reasons[8]
    == "Circled BEAN, the only word left for the note about a plant, or part of one."
  expect reasons[10] == "Every word is circled. Now swap the bones."
}

test "a reason goes with the next move in any tab, and doesn't follow to another room" {
  (tab, other) = (open_worksheet("/"), open_worksheet("/"))
  expect explain(tab, 1) == [first_step] and reason(other) == ""
  other.click("Cross out DUB")
  expect reason(tab) == ""
  expect explain(tab, 1) != [""]
  tab.click("Circle CRAB")
  tab.click("Circle CRAB")
  expect reason(tab) == ""

  expect explain(tab, 1) != [""]
  tab.click("Close")
  tab.click("Next room")
  tab.click("Catalog")
  expect reason(tab) == ""
}
