import test_tabs { BrowserTab, css, open_tab, role }
import ../helpers { open_with_save, saved_text, swap, words, write_save }

with test_tabs

const warning = "Your saved progress couldn't be read, so the museum has opened empty."
const damaged = `{"entries":[],"restored":[{"wing":"cabinet","number":501}],"creatures":[]}`

fn alerts(tab: BrowserTab) -> List<Text> { tab.texts(role(:alert)) }

test "a damaged save is announced until a move has been saved, and its text is set aside" {
  tab = open_with_save(damaged)
  expect words(tab) == ["CLUB", "CROCK", "DAWN"] and alerts(tab) == [warning]
  tab.reload()
  expect alerts(tab) == [warning]

  swap(tab, "middle O", "middle A")
  expect alerts(tab) == []
  tab.reload()
  expect words(tab) == ["CLUB", "CRACK", "DOWN"] and alerts(tab) == []
  expect tab.stored(:local, "the-wrong-head.unread") == damaged
}

test "a first visit has no warning" { expect alerts(open_tab("/")) == [] }

const sound = `{"entries":[{"collection":{"wing":"cabinet","number":1},"progress":{"swaps":[`
  + `{"role":"middle","from":1,"to":2}],"hints":[]}}],"restored":[{"wing":"hall","number":7}],`
  + `"creatures":[{"mount":{"head":"d","middle":"u","tail":"ck"},`
  + `"skull":"horned","frame":"shelled","tail":"plume"}]}`

test "whatever is wrong with a save, the museum either shows its progress or says why not" {
  set_time_limit(2m)
  text = each(
    sound,
    "",
    "null",
    "[]",
    sound[..sound.size - 1],
    sound.replace("\"number\":1", "\"number\":0"),
    sound.replace("\"from\":1", "\"from\":-1"),
    sound.replace("\"hints\":[]", "\"hints\":7"),
    sound.replace("hall", "attic"),
    sound.replace("horned", "bald"),
    sound.replace("ck", ""),
  )
  tab = open_with_save(text)
  if text == sound {
    expect words(tab) == ["CLUB", "CRACK", "DOWN"] and alerts(tab) == []
  } else {
    expect words(tab) == ["CLUB", "CROCK", "DAWN"] and alerts(tab) == [warning]
  }
}

test "the warning stays in other rooms, and after a move that couldn't be saved" {
  tab = open_with_save(damaged)
  tab.click("Next room")
  expect alerts(tab) == [warning]
  tab.set_storage_full(true)
  tab.click("Hint")
  expect saved_text(tab) == damaged and alerts(tab).has(warning)
  tab.set_storage_full(false)
  swap(tab, "tail R", "tail G")
  expect not alerts(tab).has(warning)
}

test "a tab that's open when the save is damaged warns of it, and its next move saves its game" {
  (tab, other) = (open_with_save(sound), open_tab("/"))
  write_save(tab, damaged)
  expect words(tab) == ["CLUB", "CRACK", "DOWN"] and alerts(tab) == [warning]
  tab.click("Hint")
  expect alerts(tab) == [] and alerts(other) == []
  other.reload()
  expect words(other) == ["CLUB", "CRACK", "DOWN"] and other.texts(css("nav b")) == ["1 restored"]
}

test "a tab that missed the damage loses nothing by its next move" {
  tab = open_with_save(sound)
  write_save(tab, damaged, is_heard: false)
  tab.click("Hint")
  tab.reload()
  expect words(tab) == ["CLUB", "CRACK", "DOWN"] and tab.texts(css("nav b")) == ["1 restored"]
  expect alerts(tab) == [] and tab.stored(:local, "the-wrong-head.unread") == damaged
}
