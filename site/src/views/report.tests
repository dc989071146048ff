import test_tabs { css, open_tab }
import ../helpers { solve_first_collection, swap, words }

with test_tabs

test "the fewest swaps with no hints is flawless" {
  tab = open_tab("/")
  expect tab.count(css(".report")) == 0
  solve_first_collection(tab)
  expect tab.texts(css(".report h2, .report p"))
    == ["A flawless restoration!", "With no hints, it took you 3 swaps. It can't be done in fewer."]
  expect tab.is_focused(css(".report h2"))
}

test "wasted swaps are counted" {
  tab = open_tab("/")
  swap(tab, "tail B", "tail WN")
  swap(tab, "tail B", "tail WN")
  solve_first_collection(tab)
  expect tab.texts(css(".report h2, .report p"))
    == ["Restored!", "With no hints, it took you 5 swaps. It can be done in 3."]
}

test "a hint is counted, and Play again forgets it" {
  tab = open_tab("/")
  tab.click("Hint")
  solve_first_collection(tab)
  expect tab.texts(css(".report h2, .report p"))
    == ["Restored!", "With 1 hint, it took you 3 swaps. It can't be done in fewer."]

  tab.click("Play again")
  expect words(tab) == ["CLUB", "CROCK", "DAWN"]
  expect tab.count(css(".telegram")) == 0 and tab.count(css(".beast")) == 0
}
