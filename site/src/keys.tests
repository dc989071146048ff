import test_tabs { css, open_tab }
import ./helpers { solve_first_collection, swap, words }

with test_tabs

test "the keys undo a swap and ask for a hint" {
  tab = open_tab("/")
  swap(tab, "head CL", "head D")
  tab.press("ctrl+z")
  expect words(tab) == ["CLUB", "CROCK", "DAWN"]

  // A key that's held down mustn't give the whole answer away.
  tab.key_down("h")
  tab.key_repeat("h")
  tab.key_up("h")
  expect tab.count(css(".telegram")) == 1
}

test "the keys do nothing after a win" {
  tab = open_tab("/")
  solve_first_collection(tab)
  tab.press("ctrl+z")
  tab.press("h")
  expect words(tab) == ["DUCK", "CRAB", "CLOWN"] and tab.count(css(".telegram")) == 0
}

test "the guide lists the keys, which wait until it's closed" {
  tab = open_tab("/")
  tab.click("How to play")
  expect tab.texts(css("dialog .word")) == ["B OA T", "G EA R", "G OA T", "B EA R"]
  expect tab.has_text(css("dialog"), "Ask for a hint")
  expect tab.has_text(css("dialog"), "press Explain a step in the catalog")
  expect tab.has_text(css("dialog"), "A hint passes over two bones that are both in a word")
  tab.press("h")
  tab.press("escape")
  expect tab.count(css("dialog")) == 0 and tab.count(css(".telegram")) == 0
}
