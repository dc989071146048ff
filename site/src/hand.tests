import test_tabs { BrowserTab, css, open_blank_tab, open_tab, wait }
import ./helpers { advice, swap, words }

with test_tabs

const untouched: List<Text> = ["CLUB", "CROCK", "DAWN"]

fn carry(tab: BrowserTab, bone: Str, to: Str) {
  tab.point_at(bone, 50.0, 100.0)
  tab.pointer_down()
  tab.point_at(bone, 70.0, 120.0)
  tab.point_at(to, 30.0, 30.0)
}

test "a bone that's dropped anywhere on another skeleton trades with its own kind" {
  tab = open_tab("/")
  carry(tab, "head CL", "tail WN")
  expect tab.texts(css(".is-target .placard strong")) == ["DAWN"]
  tab.pointer_up()
  expect words(tab) == ["DUB", "CROCK", "CLAWN"]
  expect tab.count(css("[aria-pressed=true], .is-target, .is-carried")) == 0
}

test "a carried bone stays under the pointer" {
  tab = open_tab("/")
  carry(tab, "head CL", "tail CK")
  (piece, under) = (tab.bounding_box(css(".is-carried")), tab.bounding_box("tail CK"))
  expect (piece.x + 50.0 - (under.x + 30.0)).abs() < 1.5
  expect (piece.y + 100.0 - (under.y + 30.0)).abs() < 1.5
}

test "a bone that's dropped on the notes, or on its own skeleton, goes back" {
  tab = open_tab("/")
  carry(tab, "head CL", each(css(".notebook"), "tail B", "head CL"))
  expect tab.count(css(".is-target")) == 0
  tab.pointer_up()
  expect words(tab) == untouched and tab.count(css("[aria-pressed=true]")) == 0
  swap(tab, "head CL", "head D")
  expect words(tab) == ["DUB", "CROCK", "CLAWN"]
}

test "Escape calls off a drag" {
  tab = open_tab("/")
  carry(tab, "head CL", "head D")
  tab.press("escape")
  tab.pointer_up()
  expect words(tab) == untouched and tab.count(css("[aria-pressed=true]")) == 0
}

test "a drag takes over from a bone that was already chosen" {
  tab = open_tab("/")
  tab.click("head CR")
  carry(tab, "head CL", "head D")
  tab.pointer_up()
  expect words(tab) == ["DUB", "CROCK", "CLAWN"]
}

test "Undo puts down the bone in hand" {
  tab = open_tab("/")
  swap(tab, "head CL", "head D")
  tab.click("tail B")
  tab.click("Undo")
  expect advice(tab).starts_with("They look respectable")
}

test "a finger can tap two bones or drag one, and a touch that's canceled swaps nothing" {
  tab = open_blank_tab()
  tab.add_touch_screen()
  tab.visit("/")
  tab.tap("middle O")
  tab.tap("middle A")
  expect words(tab) == ["CLUB", "CRACK", "DOWN"]

  for is_canceled in [true, false] {
    wait(1s)
    tab.finger_down("head CL", 50.0, 100.0)
    wait(1s)
    tab.finger_move("head D", 50.0, 100.0)
    if is_canceled { tab.cancel_touch() } else { tab.finger_up() }
    expect words(tab)[0] == if is_canceled { "CLUB" } else { "DUB" }
  }
}

test "the keyboard can swap, and the focus stays on the plinth" {
  tab = open_tab("/")
  tab.press_in("head CL", "enter")
  tab.press_in("head D", "space")
  expect words(tab) == ["DUB", "CROCK", "CLAWN"] and tab.is_focused("head CL")
}
