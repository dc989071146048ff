import test_tabs { css, open_tab }
import ../helpers { swap, verdicts, words }
import ../reader { labels_of, mounts_on, open_collection }
import ../rules/dig { Collection, Wing }
import ../rules/model

with test_tabs

test "Undo takes back one swap at a time, even after a reload" {
  tab = open_tab("/")
  expect tab.is_disabled("Undo") and tab.is_disabled("Start over")
  swap(tab, "middle O", "middle A")
  swap(tab, "head CL", "head D")
  tab.reload()
  tab.click("Undo")
  expect words(tab) == ["CLUB", "CRACK", "DOWN"]
  tab.click("Undo")
  expect words(tab) == ["CLUB", "CROCK", "DAWN"] and tab.is_disabled("Undo")
}

test "Undo takes back a real swap, even if an impossible one was saved after it" {
  tab = open_tab("/")
  swaps = `[{"role": "head", "from": 0, "to": 2}, {"role": "head", "from": 0, "to": 9}]`
  entry = `{"collection": {"wing": "cabinet", "number": 1}, "progress": {"swaps": ` + swaps + "}}"
  tab.store(:local, "the-wrong-head", `{"entries": [` + entry + "]}")
  expect words(tab) == ["DUB", "CROCK", "CLAWN"]
  tab.click("Undo")
  expect words(tab) == ["CLUB", "CROCK", "DAWN"] and tab.is_disabled("Undo")
}

test "a hint is a true note that the skeletons disagree with, and Start over keeps it" {
  tab = open_tab("/")
  tab.click("Hint")
  expect tab.texts(css(".telegram p")) == ["The head D and the middle U were found together."]
  expect verdicts(tab).first() == "Disagrees"
  swap(tab, "head CL", "head D")
  expect verdicts(tab).first() == "Agrees"

  swap(tab, "tail WN", "tail CK")
  tab.click("Start over")
  expect words(tab) == ["CLUB", "CROCK", "DAWN"] and tab.count(css(".telegram")) == 1
}

test "the hints run out without repeating themselves or the notes" {
  tab = open_tab("/")
  while tab.is_enabled("Hint") { tab.click("Hint") }

  // All six joints start out wrong, and the first field note already joins CR to A.
  expect tab.count(css(".telegram")) == 5
  expect Set.of(tab.texts(css(".note p"))).size == 8
}

test "the catalog lists each word that the bones can spell, under its head" {
  tab = open_tab("/")
  tab.click("Catalog")
  expect tab.texts(css("dialog h3")) == ["CL", "CR", "D"]
  expect tab.texts(css("dialog strong")).join(" ")
    == "CLACK CLOCK CLOWN CLUB CLUCK CRAB CRACK CROCK CROWN DAB DAWN DOCK DOWN DUB DUCK"
  expect tab.texts(css("dialog small")).last() == "edible, animal, flies, water"
  tab.click("Close")
  expect tab.count(css("dialog")) == 0
}

test "in every wing, the catalog has just the words that the model spells from the bones on show" {
  set_time_limit(2m)
  wing = Wing.all[each(0..Wing.all.size)]
  tab = open_collection(Collection { wing, number: each(3, 77, 250, 499) })
  on_show = mounts_on(tab)
  heads = model.column(on_show, :head).sorted()
  tab.click("Catalog")
  expect tab.texts(css("dialog h3")) == heads.map(head => head.upper_ascii())
  for place, head in heads {
    section = "dialog section:nth-child({place + 1})"
    expected = model.spellable(on_show).filter(mount => mount.head == head)
    expect tab.texts(css("{section} strong")) == expected.map(it => model.word(it).upper_ascii())
    expect tab.texts(css("{section} small:not(:empty)"))
      == expected.map(it => labels_of(it).join(", ")).filter(labels => not labels.is_empty())
  }
}
