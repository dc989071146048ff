import test_tabs { BrowserTab, css, open_tab }
import ../helpers { on_worksheet, swap, words }
import ../reader { mounts_on, open_collection }
import ../rules/dig { Collection, Wing }
import ../rules/model

with test_tabs

test "the rooms whose placards were rude can no longer spell those words" {
  (wing, number, skeletons, rude) =
    each((Wing.gallery, 161, 4, "pyvg"), (Wing.hall, 13, 5, "lvq"), (Wing.rotunda, 63, 6, "cevpx"))
  on_show = mounts_on(open_collection(Collection { wing, number }))
  expect on_show.size == skeletons
  expect not model.spellings(on_show).has(model.rot13(rude))
}

fn marks_on(tab: BrowserTab) -> List<Text> {
  List.filled_by(tab.count(css(".exhibit")), plinth => {
    mark = css("#plinth-{plinth} .placard .mark")
    if tab.count(mark) == 0 { "" } else { tab.name_of(mark) }
  })
}

test "a placard shows the mark of the word that it has now, until the win" {
  tab = open_tab("/")
  expect marks_on(tab) == ["", "", ""]
  on_worksheet(tab, ["Cross out DUCK", "Cross out CLOWN", "Circle CLUB"])
  expect marks_on(tab) == ["Circled", "", ""]
  swap(tab, "head CL", "head D")
  swap(tab, "middle O", "middle A")
  expect words(tab) == ["DUB", "CRACK", "CLOWN"] and marks_on(tab) == ["", "", "Crossed out"]
  swap(tab, "tail B", "tail CK")
  expect words(tab) == ["DUCK", "CRAB", "CLOWN"] and marks_on(tab) == ["", "", ""]
}
