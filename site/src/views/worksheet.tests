import test_tabs { css, open_tab }
import ../helpers {
  circled, counts_left, crossed, on_worksheet, open_worksheet, solve_first_collection, swap, words,
  words_that_are,
}
import ../reader { labels_of, mounts_on, open_collection }
import ../rules/dig { Collection, Wing }
import ../rules/model

with test_tabs

test "the catalog lists each word that the bones can spell, under its head" {
  tab = open_worksheet("/")
  expect tab.texts(css("dialog h3")) == ["CL", "CR", "D"]
  expect tab.texts(css("dialog strong")).join(" ")
    == "CLACK CLOCK CLOWN CLUB CLUCK CRAB CRACK CROCK CROWN DAB DAWN DOCK DOWN DUB DUCK"
  expect tab.texts(css("dialog small")).last() == "edible, animal, flies, water"
  tab.click("Close")
  expect tab.count(css("dialog")) == 0
}

test "in every wing, the catalog has just the words that the model spells from the bones on show" {
  set_time_limit(2m)
  wing = Wing.all[each(0..Wing.all.size)]
  tab = open_collection(Collection { wing, number: each(3, 77, 250, 499) })
  on_show = mounts_on(tab)
  heads = model.column(on_show, :head).sorted()
  tab.click("Catalog")
  expect tab.texts(css("dialog h3")) == heads.map(head => head.upper_ascii())
  for place, head in heads {
    section = "dialog section:nth-child({place + 1})"
    expected = model.spellable(on_show).filter(mount => mount.head == head)
    expect tab.texts(css("{section} strong")) == expected.map(it => model.word(it).upper_ascii())
    expect tab.texts(css("{section} small:not(:empty)"))
      == expected.map(it => labels_of(it).join(", ")).filter(labels => not labels.is_empty())
  }
}

test "the worksheet shows each word's chunks, how many are left, and the notes and telegrams" {
  tab = open_tab("/")
  tab.click("Hint")
  notes = tab.texts(css(".note p"))
  tab.click("Catalog")
  expect tab.texts(css("dialog .word .tag"))[..9]
    == ["CL", "A", "CK", "CL", "O", "CK", "CL", "O", "WN"]
  expect counts_left(tab) == ["CL 5 left", "CR 4 left", "D 6 left"]
  expect notes.size == 4 and tab.texts(css("dialog .note p")) == notes
}

test "a circle dims the words that share a bone with it, and those can't be circled" {
  tab = open_worksheet("/")
  tab.click("Cross out DUCK")
  tab.click("Circle CLUB")
  expect crossed(tab) == "DUCK" and circled(tab) == "CLUB"
  dimmed = "CLACK CLOCK CLOWN CLUCK CRAB DAB DUB DUCK"
  expect words_that_are(tab, ["dimmed", "crossed out and dimmed"]) == dimmed
  expect tab.texts(css(".is-dimmed strong")).join(" ") == dimmed
  expect tab.texts(css(".is-crossed strong, .is-circled strong")) == ["CLUB", "DUCK"]
  expect tab.is_disabled("Circle CRAB") and tab.is_enabled("Circle CRACK")
  expect counts_left(tab) == ["CL 1 left", "CR 3 left", "D 3 left"]

  // A dimmed word can still gain a cross or lose one.
  tab.click("Cross out DUCK")
  tab.click("Cross out CRAB")
  tab.click("Circle CLUB")
  expect crossed(tab) == "CRAB" and counts_left(tab) == ["CL 5 left", "CR 3 left", "D 6 left"]
}

test "the keyboard crosses a word out, circles it and clears it, and keeps its place" {
  tab = open_worksheet("/")
  tab.press_in("Cross out DOCK", "enter")
  expect crossed(tab) == "DOCK" and tab.attribute("Cross out DOCK", "aria-pressed") == "true"
  tab.press("tab")
  tab.press("space")
  expect crossed(tab) == "" and circled(tab) == "DOCK"
  expect tab.attribute("Cross out DOCK", "aria-pressed") == "false"
  tab.press("space")
  expect crossed(tab) == "" and circled(tab) == "" and tab.is_focused("Circle DOCK")
}

test "wrong marks don't spoil a flawless win, which freezes them until Play again" {
  tab = open_tab("/")
  on_worksheet(tab, ["Cross out DUCK", "Circle CLUB"])
  expect words(tab) == ["CLUB", "CROCK", "DAWN"] and tab.is_disabled("Undo")
  solve_first_collection(tab)
  expect tab.texts(css(".report h2")) == ["A flawless restoration!"]
  tab.click("Catalog")
  expect crossed(tab) == "DUCK" and circled(tab) == "CLUB"
  expect tab.count(css(".worksheet button:enabled")) == 0

  tab.click("Close")
  tab.click("Play again")
  tab.click("Catalog")
  expect crossed(tab) == "" and circled(tab) == "" and tab.is_enabled("Circle CLUB")
}

test "marks outlast Undo, Start over and a reload, and Clear marks clears just this room's" {
  tab = open_tab("/")
  swap(tab, "head CL", "head D")
  on_worksheet(tab, ["Cross out DOCK", "Circle CRAB"])
  tab.click("Undo")
  expect words(tab) == ["CLUB", "CROCK", "DAWN"]
  swap(tab, "head CL", "head D")
  tab.click("Start over")
  tab.reload()
  tab.click("Catalog")
  expect crossed(tab) == "DOCK" and circled(tab) == "CRAB"

  tab.visit("/?wing=cabinet&number=2")
  on_worksheet(tab, ["Circle PEAR"])
  tab.visit("/?wing=cabinet&number=1")
  swap(tab, "head CL", "head D")
  tab.click("Catalog")
  tab.click("Clear marks")
  expect counts_left(tab) == ["CL 5 left", "CR 4 left", "D 6 left"]
  expect words(tab) == ["DUB", "CROCK", "CLAWN"]
  tab.visit("/?wing=cabinet&number=2")
  tab.click("Catalog")
  expect crossed(tab) == "" and circled(tab) == "PEAR"
}
