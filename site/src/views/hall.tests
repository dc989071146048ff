import test_tabs { BrowserTab, css, open_blank_tab, open_tab, role }
import ../helpers { swap, words }

with test_tabs

const warning = "Your saved progress couldn't be read, so the museum has opened empty."
const damaged = `{"entries":[],"restored":[{"wing":"cabinet","number":501}],"creatures":[]}`

fn open_with_save(text: Str) -> BrowserTab {
  tab = open_blank_tab()
  tab.store(:local, "the-wrong-head", text)
  tab.visit("/")
  tab
}

fn alerts(tab: BrowserTab) -> List<Text> { tab.texts(role(:alert)) }

test "a damaged save is announced until a move has been saved, and its text is set aside" {
  tab = open_with_save(damaged)
  expect words(tab) == ["CLUB", "CROCK", "DAWN"] and alerts(tab) == [warning]
  tab.reload()
  expect alerts(tab) == [warning]

  swap(tab, "middle O", "middle A")
  expect alerts(tab) == []
  tab.reload()
  expect words(tab) == ["CLUB", "CRACK", "DOWN"] and alerts(tab) == []
  expect tab.stored(:local, "the-wrong-head.unread") == damaged
}

test "a first visit has no warning" { expect alerts(open_tab("/")) == [] }
