// The notice that Hint leaves when it spends nothing, since circles hold every pair that's left.
import test_tabs { BrowserTab, css, open_tab, wait }
import ./helpers { on_worksheet, saved_text, solve_first_collection, swap, telegrams }

with test_tabs

const nothing_spent =
  "No hint was spent. A note or a telegram already joins two bones that are apart."

const circles = ["Circle DUCK", "Circle CRAB", "Circle CLOWN"]

fn circle_the_originals() -> BrowserTab {
  tab = open_tab("/")
  on_worksheet(tab, circles)
  tab
}

fn notices(tab: BrowserTab) -> Int { tab.count(css(".toast"), showing: nothing_spent) }

test "if only circled pairs are left and a note has a pair to bring together, Hint says so for free" {
  tab = circle_the_originals()
  saved = saved_text(tab)
  expect not tab.is_visible(nothing_spent)
  if each(true, false) { tab.click("Hint") } else { tab.press("h") }
  expect tab.is_visible(nothing_spent) and telegrams(tab) == []
  expect saved_text(tab) == saved

  // It's only shown once at a time.
  tab.click("Hint")
  expect tab.count("Dismiss") == 1
  wait(10s)
  expect not tab.is_visible(nothing_spent)
  tab.click("Hint")
  expect tab.is_visible(nothing_spent)
}

test "a notice that was dismissed comes back at the next press, and goes with the next swap" {
  tab = circle_the_originals()
  tab.click("Hint")
  tab.click("Dismiss")
  expect notices(tab) == 0
  for _ in 0..3 {
    tab.click("Hint")
    expect notices(tab) == 1 and telegrams(tab) == []
  }

  swap(tab, "head CL", "head D")
  expect notices(tab) == 0
  swap(tab, "middle O", "middle A")
  swap(tab, "tail B", "tail CK")
  expect tab.texts(css(".report h2")) == ["A flawless restoration!"]
}

test "the notice's OK dismisses it, and the next press leaves one more" {
  tab = circle_the_originals()
  tab.click("Hint")
  expect notices(tab) == 1
  tab.click("OK")
  expect notices(tab) == 0
  tab.click("Hint")
  expect notices(tab) == 1 and telegrams(tab) == []
}

test "the notice doesn't outlast a quick win" {
  tab = circle_the_originals()
  tab.click("Hint")
  expect notices(tab) == 1
  solve_first_collection(tab)
  expect notices(tab) == 0
}

table Interlude      | keeps_notice: Bool {
  second_press       | true
  choosing_a_bone    | true
  idle_step          | true
  play_in_other_room | true
  dismissal          | false
  long_wait          | false
  swap               | false
  unsaved_swap       | false
  undo               | false
  start_over         | false
  mark               | false
  clear_marks        | false
  other_tab          | false
  next_room          | false
}

fn Interlude.happen(self, tab: BrowserTab) {
  match self {
    :second_press => tab.press("h")
    :choosing_a_bone => tab.click("head CL")
    :idle_step => on_worksheet(tab, ["Explain a step"])
    :play_in_other_room => open_tab("/?wing=cabinet&number=2").click("Hint")
    :dismissal => tab.click("Dismiss")
    :long_wait => wait(6s)
    :swap => swap(tab, "head CL", "head D")
    :unsaved_swap => {
      tab.set_storage_full(true)
      swap(tab, "head CL", "head D")
    }
    :undo => tab.click("Undo")
    :start_over => tab.click("Start over")
    :mark => on_worksheet(tab, ["Cross out DOCK"])
    :clear_marks => on_worksheet(tab, ["Clear marks"])
    :other_tab => swap(open_tab("/"), "head CL", "head D")
    :next_room => tab.click("Next room")
  }
}

test "a notice lasts just while the game stands still, and each free press leaves exactly one" {
  set_time_limit(4m)
  interlude = Interlude.all[each(0..Interlude.all.size)]
  tab = circle_the_originals()
  swap(tab, "tail B", "tail WN")
  tab.click("Hint")
  wait(2s)
  interlude.happen(tab)
  expect notices(tab) == if interlude.keeps_notice { 1 } else { 0 }

  if interlude == :next_room { tab.back() }
  if interlude == :clear_marks { on_worksheet(tab, circles) }
  expect notices(tab) == if interlude.keeps_notice { 1 } else { 0 }
  tab.click("Hint")
  expect notices(tab) == 1 and telegrams(tab) == []
  wait(4s)
  expect notices(tab) == 1
}

test "the H key says nothing while the button is disabled, or after a win" {
  tab = open_tab("/")
  while tab.is_enabled("Hint") { tab.click("Hint") }
  tab.press("h")
  solve_first_collection(tab)
  tab.press("h")
  expect not tab.is_visible(nothing_spent) and telegrams(tab).size == 5
}
