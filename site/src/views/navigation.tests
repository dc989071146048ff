import test_tabs { css, open_tab }
import ../helpers { advice, open_with_save, solve_first_collection, swap, words }
import ../reader
import ../sample_saves

with test_tabs

test "a win leads on to the next collection, and is counted once in its wing" {
  tab = open_tab("/")
  expect tab.address() == "/?wing=cabinet&number=1" and not tab.is_visible(css(".seal"))
  solve_first_collection(tab)
  tab.click("Play again")
  expect tab.is_visible(css(".seal"))
  solve_first_collection(tab)
  expect tab.texts(css("nav b")) == ["1 restored"]

  tab.click("Next collection")
  expect words(tab) == ["STAR", "BEAN", "PUG"]
  expect tab.title() == "The Wrong Head: The Cabinet, No. 2"
  tab.back()
  expect words(tab) == ["DUCK", "CRAB", "CLOWN"]
  tab.click("Try The Gallery")
  expect words(tab) == ["HOG", "MALL", "PIP", "GUM"]
}

test "a wing's last win has no next collection, and the wing's link leads to its first room" {
  tab = open_with_save(sample_saves.cabinet_all_but_done())
  solve_first_collection(tab)
  expect tab.count(css(".report")) == 1 and not tab.is_visible("Next collection")
  tab.click("Try The Gallery")
  expect tab.address() == "/?wing=gallery&number=1"
  expect tab.texts(css("nav a:first-child b")) == ["500 restored"]
  tab.click(css("nav a:first-child"))
  expect tab.address() == "/?wing=cabinet&number=1"
}

test "each wing has as many skeletons as its link says" {
  tab = open_tab("/")
  expect tab.texts(css("nav small")) == ["3 words", "4 words", "5 words", "6 words", "long words"]
  for place, size in [3, 4, 5, 6, 4] {
    tab.click(css("nav a:nth-child({place + 1})"))
    expect words(tab).size == size
    expect tab.attribute(css("nav a:nth-child({place + 1})"), "aria-current") == "true"
  }
}

test "leaving a room keeps its swaps, and puts down the bone in hand" {
  tab = open_tab("/")
  expect not tab.is_visible("Previous room")
  swap(tab, "middle O", "middle A")
  tab.click("middle U")
  tab.click("Next room")
  expect advice(tab).starts_with("They look respectable")
  tab.click("Previous room")
  expect words(tab) == ["CLUB", "CRACK", "DOWN"]
}

test "a wing's last room has no next" {
  tab = open_tab("/?wing=vaults&number=499")
  tab.click("Next room")
  expect tab.texts(css(".sign h2")) == ["The Vaults, No. 500"] and not tab.is_visible("Next room")
}

test "the next collection after Vaults 246 has another answer" {
  tab = open_tab("/?wing=vaults&number=246")
  expect words(tab) == ["JESTER", "BULLY", "POCKET", "CATTLE"]
  reader.solve(tab)
  expect words(tab).sorted() == ["BUCKET", "CASTLE", "JELLY", "POTTER"]
  tab.click("Next collection")
  reader.solve(tab)
  expect tab.texts(css(".sign h2")) == ["The Vaults, No. 247"]
  expect words(tab).sorted() != ["BUCKET", "CASTLE", "JELLY", "POTTER"]
}
