import test_tabs { open_tab }
import ../helpers { swap, words }

with test_tabs

test "Undo takes back one swap at a time, even after a reload" {
  tab = open_tab("/")
  expect tab.is_disabled("Undo") and tab.is_disabled("Start over")
  swap(tab, "middle O", "middle A")
  swap(tab, "head CL", "head D")
  tab.reload()
  tab.click("Undo")
  expect words(tab) == ["CLUB", "CRACK", "DOWN"]
  tab.click("Undo")
  expect words(tab) == ["CLUB", "CROCK", "DAWN"] and tab.is_disabled("Undo")
}
