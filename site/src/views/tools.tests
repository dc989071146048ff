import test_tabs { BrowserTab, css, open_tab, wait }
import ../helpers { circled, crossed, explain, on_worksheet, saved_text, swap, verdicts, words }
import ../reader { labels_of, mounts_on, open_collection }
import ../rules/dig { Collection, Wing }
import ../rules/model

with test_tabs

test "Undo takes back one swap at a time, even after a reload" {
  tab = open_tab("/")
  expect tab.is_disabled("Undo") and tab.is_disabled("Start over")
  swap(tab, "middle O", "middle A")
  swap(tab, "head CL", "head D")
  tab.reload()
  tab.click("Undo")
  expect words(tab) == ["CLUB", "CRACK", "DOWN"]
  tab.click("Undo")
  expect words(tab) == ["CLUB", "CROCK", "DAWN"] and tab.is_disabled("Undo")
}

test "a hint is a true note that the skeletons disagree with, and Start over keeps it" {
  tab = open_tab("/")
  tab.click("Hint")
  expect tab.texts(css(".telegram p")) == ["The head D and the middle U were found together."]
  expect verdicts(tab).first() == "Disagrees"
  swap(tab, "head CL", "head D")
  expect verdicts(tab).first() == "Agrees"

  swap(tab, "tail WN", "tail CK")
  tab.click("Start over")
  expect words(tab) == ["CLUB", "CROCK", "DAWN"] and tab.count(css(".telegram")) == 1
}

test "the hints run out without repeating themselves or the notes" {
  tab = open_tab("/")
  while tab.is_enabled("Hint") { tab.click("Hint") }

  // All six joints start out wrong, and the first field note already joins CR to A.
  expect tab.count(css(".telegram")) == 5
  expect Set.of(tab.texts(css(".note p"))).size == 8
}

// The pair that each telegram joins, from the top.
fn telegrams(tab: BrowserTab) -> List<Text> {
  tab.texts(css(".telegram p"))
    .map(it => it.replace("The ", "").replace(" were found together.", ""))
}

test "when the steps run out, a hint passes over the word that they circled, and gets them going" {
  set_time_limit(2m)
  tab = open_tab("/?wing=gallery&number=225")
  on_worksheet(tab, List.filled(7, "Explain a step"))
  tab.click("Hint")
  expect telegrams(tab) == ["head B and the middle A"]
  tab.click("Catalog")
  expect circled(tab) == "PEAR"
  expect explain(tab, 1) == [
    "Crossed out BOOK and MAT, because a telegram says, "
      + "“The head B and the middle A were found together.”",
  ]
  _ = explain(tab, 3)
  expect circled(tab) == "BAT MOLE PEAR ROOK"
  tab.click("Close")
  reader.solve(tab)
  expect tab.has_text(css(".report"), "With 12 hints,")
}

test "a circled word's pairs are passed over until its circle is cleared" {
  tab = open_tab("/")
  on_worksheet(tab, ["Circle DUCK"])
  tab.click("Hint")
  tab.click("Hint")
  on_worksheet(tab, ["Circle DUCK"])
  tab.click("Hint")
  given: List<Text> = [
    "head D and the middle U",
    "middle O and the tail WN",
    "head CL and the middle O",
  ]
  expect telegrams(tab) == given
  tab.reload()
  expect telegrams(tab) == given
}

test "a wrong circle passes over just the pair that it has both bones of, and stays" {
  tab = open_tab("/")
  on_worksheet(tab, ["Circle CLUCK"])
  tab.click("Hint")
  tab.click("Hint")
  expect telegrams(tab) == ["head CL and the middle O", "head D and the middle U"]
  tab.click("Catalog")
  expect circled(tab) == "CLUCK" and crossed(tab) == ""
}

test "a hint ignores crosses and dimming, and a pair whose bones are in two circled words" {
  tab = open_tab("/")
  on_worksheet(tab, ["Cross out DUCK", "Circle CLUB"])
  if each(false, true) { on_worksheet(tab, ["Circle DAWN"]) }
  tab.click("Hint")
  expect telegrams(tab) == ["head D and the middle U"]
}

test "the H key passes over a circled word, and a pair that's together on a plinth" {
  tab = open_tab("/")
  swap(tab, "middle U", "middle O")
  expect words(tab) == ["CLOB", "CRUCK", "DAWN"]
  on_worksheet(tab, ["Circle DUCK"])
  tab.press("h")
  expect telegrams(tab) == ["middle O and the tail WN"]
}

test "a telegram stays when its word is circled, and a pair that's passed over isn't counted" {
  tab = open_tab("/")
  tab.click("Hint")
  on_worksheet(tab, ["Circle DUCK"])
  expect telegrams(tab) == ["head D and the middle U"]
  tab.reload()
  expect telegrams(tab) == ["head D and the middle U"]
  tab.click("Hint")
  expect telegrams(tab) == ["head CL and the middle O", "head D and the middle U"]
  helpers.solve_first_collection(tab)
  expect tab.has_text(css(".report"), "With 2 hints, it took you 3 swaps.")
}

test "a hint passes over several circled words" {
  set_time_limit(2m)
  tab = open_tab("/?wing=rotunda&number=17")
  on_worksheet(tab, ["Circle WAVE", "Circle MAID", "Circle GOOSE"])
  tab.click("Hint")
  expect telegrams(tab) == ["head B and the middle EA"]
}

test "a hint passes over the one word that thirteen steps circle in Great Hall 122" {
  set_time_limit(2m)
  tab = open_tab("/?wing=hall&number=122")
  on_worksheet(tab, List.filled(13, "Explain a step"))
  tab.click("Hint")
  expect telegrams(tab) == ["head M and the middle O"]
  tab.click("Catalog")
  expect circled(tab) == "BEET"
}

test "a circled pair is given if there's no other, and the notebook has no pair to bring together" {
  tab = open_tab("/")
  on_worksheet(tab, ["Circle DUCK", "Circle CLOWN", "Circle CRAB"])

  // This mends the one note that joins two bones, CR and A.
  swap(tab, "middle O", "middle A")
  tab.click("Hint")
  expect telegrams(tab) == ["head D and the middle U"]

  // That telegram is something to do, so no more is spent until it's done.
  tab.click("Hint")
  expect telegrams(tab).size == 1
  swap(tab, "head CL", "head D")
  tab.click("Hint")
  expect telegrams(tab) == ["middle U and the tail CK", "head D and the middle U"]
}

const nothing_spent =
  "No hint was spent. A note or a telegram already joins two bones that are apart."

test "if only circled pairs are left and a note has a pair to bring together, Hint says so for free" {
  tab = open_tab("/")
  on_worksheet(tab, ["Circle DUCK", "Circle CLOWN", "Circle CRAB"])
  saved = saved_text(tab)
  expect not tab.is_visible(nothing_spent)
  if each(true, false) { tab.click("Hint") } else { tab.press("h") }
  expect tab.is_visible(nothing_spent) and telegrams(tab) == []
  expect saved_text(tab) == saved

  // It's only shown once at a time.
  tab.click("Hint")
  expect tab.count("Dismiss") == 1
  wait(10s)
  expect not tab.is_visible(nothing_spent)
  tab.click("Hint")
  expect tab.is_visible(nothing_spent)
}

const circles = ["Circle DUCK", "Circle CRAB", "Circle CLOWN"]

fn circle_the_originals() -> BrowserTab {
  tab = open_tab("/")
  on_worksheet(tab, circles)
  tab
}

fn notices(tab: BrowserTab) -> Int { tab.count(css(".toast"), showing: nothing_spent) }

test "a notice that was dismissed comes back at the next press, and goes with the next swap" {
  tab = circle_the_originals()
  tab.click("Hint")
  tab.click("Dismiss")
  expect notices(tab) == 0
  for _ in 0..3 {
    tab.click("Hint")
    expect notices(tab) == 1 and telegrams(tab) == []
  }

  swap(tab, "head CL", "head D")
  expect notices(tab) == 0
  swap(tab, "middle O", "middle A")
  swap(tab, "tail B", "tail CK")
  expect tab.texts(css(".report h2")) == ["A flawless restoration!"]
}

test "the notice doesn't outlast a quick win" {
  tab = circle_the_originals()
  tab.click("Hint")
  expect notices(tab) == 1
  helpers.solve_first_collection(tab)
  expect notices(tab) == 0
}

table Interlude      | keeps_notice: Bool {
  second_press       | true
  choosing_a_bone    | true
  idle_step          | true
  play_in_other_room | true
  dismissal          | false
  long_wait          | false
  swap               | false
  unsaved_swap       | false
  undo               | false
  start_over         | false
  mark               | false
  clear_marks        | false
  other_tab          | false
  next_room          | false
}

fn Interlude.happen(self, tab: BrowserTab) {
  match self {
    :second_press => tab.press("h")
    :choosing_a_bone => tab.click("head CL")
    :idle_step => on_worksheet(tab, ["Explain a step"])
    :play_in_other_room => open_tab("/?wing=cabinet&number=2").click("Hint")
    :dismissal => tab.click("Dismiss")
    :long_wait => wait(6s)
    :swap => swap(tab, "head CL", "head D")
    :unsaved_swap => {
      tab.set_storage_full(true)
      swap(tab, "head CL", "head D")
    }
    :undo => tab.click("Undo")
    :start_over => tab.click("Start over")
    :mark => on_worksheet(tab, ["Cross out DOCK"])
    :clear_marks => on_worksheet(tab, ["Clear marks"])
    :other_tab => swap(open_tab("/"), "head CL", "head D")
    :next_room => tab.click("Next room")
  }
}

test "a notice lasts just while the game stands still, and each free press leaves exactly one" {
  set_time_limit(4m)
  interlude = Interlude.all[each(0..Interlude.all.size)]
  tab = circle_the_originals()
  swap(tab, "tail B", "tail WN")
  tab.click("Hint")
  wait(2s)
  interlude.happen(tab)
  expect notices(tab) == if interlude.keeps_notice { 1 } else { 0 }

  if interlude == :next_room { tab.back() }
  if interlude == :clear_marks { on_worksheet(tab, circles) }
  expect notices(tab) == if interlude.keeps_notice { 1 } else { 0 }
  tab.click("Hint")
  expect notices(tab) == 1 and telegrams(tab) == []
  wait(4s)
  expect notices(tab) == 1
}

test "the H key says nothing while the button is disabled, or after a win" {
  tab = open_tab("/")
  while tab.is_enabled("Hint") { tab.click("Hint") }
  tab.press("h")
  helpers.solve_first_collection(tab)
  tab.press("h")
  expect not tab.is_visible(nothing_spent) and telegrams(tab).size == 5
}

test "the Hint button doesn't show whether a full set of circles is right" {
  tab = open_tab("/")
  chosen = each(["DUCK", "CLOWN", "CRAB"], ["CLUB", "CROCK", "DAWN"])
  for word in chosen { on_worksheet(tab, ["Circle {word}"]) }
  expect tab.is_enabled("Hint")
}

test "the catalog lists each word that the bones can spell, under its head" {
  tab = open_tab("/")
  tab.click("Catalog")
  expect tab.texts(css("dialog h3")) == ["CL", "CR", "D"]
  expect tab.texts(css("dialog strong")).join(" ")
    == "CLACK CLOCK CLOWN CLUB CLUCK CRAB CRACK CROCK CROWN DAB DAWN DOCK DOWN DUB DUCK"
  expect tab.texts(css("dialog small")).last() == "edible, animal, flies, water"
  tab.click("Close")
  expect tab.count(css("dialog")) == 0
}

test "in every wing, the catalog has just the words that the model spells from the bones on show" {
  set_time_limit(2m)
  wing = Wing.all[each(0..Wing.all.size)]
  tab = open_collection(Collection { wing, number: each(3, 77, 250, 499) })
  on_show = mounts_on(tab)
  heads = model.column(on_show, :head).sorted()
  tab.click("Catalog")
  expect tab.texts(css("dialog h3")) == heads.map(head => head.upper_ascii())
  for place, head in heads {
    section = "dialog section:nth-child({place + 1})"
    expected = model.spellable(on_show).filter(mount => mount.head == head)
    expect tab.texts(css("{section} strong")) == expected.map(it => model.word(it).upper_ascii())
    expect tab.texts(css("{section} small:not(:empty)"))
      == expected.map(it => labels_of(it).join(", ")).filter(labels => not labels.is_empty())
  }
}
