import test_tabs { css, open_tab }
import ../helpers { solve_first_collection, swap }

with test_tabs

test "the menagerie is empty until a collection is restored" {
  tab = open_tab("/")
  swap(tab, "head CL", "head D")
  tab.click("Menagerie")
  expect tab.has_text(css("dialog"), "Nothing lives here yet.") and tab.count(css("dialog li")) == 0
}

test "restored creatures move in once each, look as they did, and stay after a reload" {
  tab = open_tab("/")
  solve_first_collection(tab)
  tab.click("Play again")
  solve_first_collection(tab)
  names = tab.texts(css(".placard small"))
  tab.click("Next collection")
  tab.reload()
  expect tab.texts(css("[aria-label=Menagerie] b")) == ["3"]

  tab.click("Menagerie")
  expect tab.texts(css("dialog strong")) == ["CLOWN", "CRAB", "DUCK"]
  expect tab.texts(css("dialog small")) == names.reversed()
  expect tab.texts(css("dialog p")) == ["You've brought back 3 creatures so far."]
}
