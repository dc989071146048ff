import test_tabs { BrowserTab, css, open_tab, wait }
import ./helpers { advice, solve_first_collection, swap, verdicts, words }

with test_tabs

test "the museum opens on three respectable words, and notes that disagree with them" {
  tab = open_tab("/")
  expect words(tab) == ["CLUB", "CROCK", "DAWN"]
  expect tab.texts(css(".placard small")) == ["tool · building", "container", "sky"]
  expect tab.texts(css(".bone .tag")) == ["CL", "U", "B", "CR", "O", "CK", "D", "A", "WN"]
  expect tab.texts(css(".note p")) == [
    "The head CR and the middle A were found together.",
    "The head CR belonged to something edible.",
    "The head D belonged to an animal.",
  ]
  expect verdicts(tab) == ["Disagrees", "Disagrees", "Disagrees"]
}

test "the placards, the notes and the advice follow each swap" {
  tab = open_tab("/")
  swap(tab, "middle O", "middle A")
  expect words(tab) == ["CLUB", "CRACK", "DOWN"]
  expect verdicts(tab) == ["Agrees", "Disagrees", "Disagrees"]
  expect advice(tab) == "They're all words, but 2 notes disagree."

  swap(tab, "tail B", "tail WN")
  expect words(tab) == ["CLUWN", "CRACK", "DOB"]
  expect tab.texts(css(".placard small")) == ["not in the catalog", "a word", "not in the catalog"]
  expect advice(tab) == "2 skeletons aren't words in the catalog."
}

test "the advice speaks of one note in the singular" {
  tab = open_tab("/")
  swap(tab, "middle O", "middle A")
  swap(tab, "tail B", "tail CK")
  expect words(tab) == ["CLUCK", "CRAB", "DOWN"]
  expect advice(tab) == "They're all words, but 1 note disagrees."
}

test "the example in README.md plays as it's shown there" {
  tab = open_tab("/")
  for (first, second, skeletons, ticks) in [
    ("middle O", "middle A", "CLUB, CRACK, DOWN", "Agrees Disagrees Disagrees"),
    ("tail B", "tail CK", "CLUCK, CRAB, DOWN", "Agrees Agrees Disagrees"),
    ("head CL", "head D", "DUCK, CRAB, CLOWN", "Agrees Agrees Agrees"),
  ] {
    swap(tab, first, second)
    expect words(tab).join(", ") == skeletons and verdicts(tab).join(" ") == ticks
  }

  expect tab.texts(css(".report h2, .report p")).join(" ")
    == "A flawless restoration! With no hints, it took you 3 swaps. It can't be done in fewer."
}

test "the right words win, and then the bones stay put" {
  tab = open_tab("/")
  solve_first_collection(tab)
  expect words(tab) == ["DUCK", "CRAB", "CLOWN"]
  expect verdicts(tab) == ["Agrees", "Agrees", "Agrees"]
  expect advice(tab) == "Every creature has its proper body again."
  expect tab.count(css("button.bone:enabled")) == 0
}

test "a head can't be swapped with a tail, which is picked up instead" {
  tab = open_tab("/")
  swap(tab, "head CL", "tail WN")
  expect words(tab) == ["CLUB", "CROCK", "DAWN"]
  expect advice(tab) == "Choose another tail to swap with WN."
  expect tab.texts(css(".is-offered .tag")) == ["B", "CK"]
}

test "a bone is put down by choosing it again, or by Escape" {
  tab = open_tab("/")
  tab.click("head CL")
  expect tab.attribute("head CL", "aria-pressed") == "true"
  tab.click("head CL")
  expect tab.attribute("head CL", "aria-pressed") == "false"

  tab.click("head CL")
  tab.press("escape")
  tab.click("head D")
  expect words(tab) == ["CLUB", "CROCK", "DAWN"]
}

test "an address that names no collection opens the first" {
  tab = open_tab(each("/?wing=attic&number=1", "/?wing=hall&number=0", "/?wing=hall&number=501"))
  expect words(tab) == ["CLUB", "CROCK", "DAWN"]
}

test "a bone's drawing goes with it, and the others stay as they were" {
  tab = open_tab("/")
  (head, other_head, tail) =
    (drawing(tab, "head CL"), drawing(tab, "head D"), drawing(tab, "tail B"))
  expect head != other_head
  swap(tab, "head CL", "head D")
  expect drawing(tab, "head CL") == head and drawing(tab, "head D") == other_head
  expect drawing(tab, "tail B") == tail
}

// Where the bone's last path is put, and its outline.
fn drawing(tab: BrowserTab, bone: Str) -> Text {
  last = css("[aria-label='{bone}'] path:last-child")
  "{tab.attribute(last, "transform") else ""} {tab.attribute(last, "d") else panic("no drawing")}"
}

test "the creatures get their bodies when the last bone is right, and no sooner" {
  tab = open_tab("/")
  swap(tab, "head CL", "head D")
  swap(tab, "middle O", "middle A")
  expect words(tab) == ["DUB", "CRACK", "CLOWN"] and tab.count(css(".beast")) == 0

  swap(tab, "tail B", "tail CK")
  wait(3s)
  expect tab.count(css(".exhibit .beast")) == 3

  // A duck is yellow, a crab is red and a clown is pink. A clown's costume is just a hat and its
  // band.
  for place, hue in ["yellow", "red", "pink"] {
    expect tab.count(css(".exhibit:nth-child({place + 1}) .beast.skin-{hue}")) == 1
  }

  expect tab.count(css(".exhibit:nth-child(3) .costume path")) == 2
  expect tab.texts(css(".placard small")).map(name => name.cut(' ').1 else "")
    == ["edulis", "edulis", "sapiens"]
}

test "every wing fits a small phone, with a label on each bone that clears its neighbors" {
  tab = open_tab("/?wing={each("cabinet", "hall", "rotunda", "vaults")}&number=2")
  width = each(340, 375)
  tab.resize(width, 700)
  for box in tab.bounding_boxes(css(".exhibit, .notebook, .tools button, nav a")) {
    expect box.x >= 0.0 and box.x + box.width <= F64(width)
  }

  tags = tab.bounding_boxes(css(".bone .tag"))
  for i in 1..tags.size { expect not tags[i].overlaps(tags[i - 1]) }
}

test "random play never breaks the page" {
  set_time_limit(2m)
  open_tab("/").run_random_steps(120)
}
