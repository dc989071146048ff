import random
import test_tabs { BoundingBox, BrowserTab, css, open_tab, wait }
import ./helpers { advice, open_touch_screen, swap, words }
import ./rules/bones { Role }

with test_tabs

const untouched: List<Text> = ["CLUB", "CROCK", "DAWN"]

fn drag_over(tab: BrowserTab, bone: Str, to: Str) {
  tab.point_at(bone, 50.0, 100.0)
  tab.pointer_down()
  tab.point_at(bone, 70.0, 120.0)
  tab.point_at(to, 30.0, 30.0)
}

fn in_hand(tab: BrowserTab) -> List<Text> { tab.texts(css(".bone[aria-pressed=true] .tag")) }

fn highlighted(tab: BrowserTab) -> List<Text> { tab.texts(css(".is-target .placard strong")) }

test "a bone that's dropped anywhere on another skeleton trades with its own kind" {
  tab = open_tab("/")
  drag_over(tab, "head CL", "tail WN")
  expect tab.texts(css(".is-target .placard strong")) == ["DAWN"]
  tab.pointer_up()
  expect words(tab) == ["DUB", "CROCK", "CLAWN"]
  expect tab.count(css("[aria-pressed=true], .is-target, .is-carried")) == 0
}

test "a carried bone stays under the pointer" {
  tab = open_tab("/")
  drag_over(tab, "head CL", "tail CK")
  (piece, under) = (tab.bounding_box(css(".is-carried")), tab.bounding_box("tail CK"))
  expect (piece.x + 50.0 - (under.x + 30.0)).abs() < 1.5
  expect (piece.y + 100.0 - (under.y + 30.0)).abs() < 1.5
}

test "a bone that's dropped on the notes, or on its own skeleton, goes back" {
  tab = open_tab("/")
  drag_over(tab, "head CL", "head D")
  tab.point_at(each(css(".notebook"), "tail B", "head CL"), 30.0, 30.0)
  expect tab.count(css(".is-target")) == 0
  tab.pointer_up()
  expect words(tab) == untouched and tab.count(css("[aria-pressed=true]")) == 0
  swap(tab, "head CL", "head D")
  expect words(tab) == ["DUB", "CROCK", "CLAWN"]
}

test "Escape calls off a drag" {
  tab = open_tab("/")
  drag_over(tab, "head CL", "head D")
  tab.press("escape")
  tab.pointer_up()
  expect words(tab) == untouched and tab.count(css("[aria-pressed=true]")) == 0
}

test "a drag takes over from a bone that was already chosen" {
  tab = open_tab("/")
  tab.click("head CR")
  drag_over(tab, "head CL", "head D")
  tab.pointer_up()
  expect words(tab) == ["DUB", "CROCK", "CLAWN"]
}

test "Undo puts down the bone in hand" {
  tab = open_tab("/")
  swap(tab, "head CL", "head D")
  tab.click("tail B")
  tab.click("Undo")
  expect advice(tab).starts_with("They look respectable")
}

test "a finger can tap two bones or drag one, and a touch that's canceled swaps nothing" {
  tab = open_touch_screen(1280, 800)
  tab.tap("middle O")
  tab.tap("middle A")
  expect words(tab) == ["CLUB", "CRACK", "DOWN"]

  for is_canceled in [true, false] {
    wait(1s)
    tab.finger_down("head CL", 50.0, 100.0)
    wait(1s)
    tab.finger_move("head D", 50.0, 100.0)
    if is_canceled { tab.cancel_touch() } else { tab.finger_up() }
    expect words(tab)[0] == if is_canceled { "CLUB" } else { "DUB" }
  }
}

test "the keyboard can swap, and the focus stays on the plinth" {
  tab = open_tab("/")
  tab.press_in("head CL", "enter")
  tab.press_in("head D", "space")
  expect words(tab) == ["DUB", "CROCK", "CLAWN"] and tab.is_focused("head CL")
}

test "the keyboard chooses and swaps after a drag" {
  tab = open_tab("/")
  drag_over(tab, "head CL", "head D")
  tab.pointer_up()
  tab.press_in("middle O", "enter")
  expect in_hand(tab) == ["O"]
  tab.press_in("middle A", "enter")
  expect words(tab) == ["DUB", "CRACK", "CLOWN"] and in_hand(tab) == []
}

test "Undo calls off a drag, and letting go then swaps nothing" {
  tab = open_tab("/")
  swap(tab, "middle O", "middle A")
  drag_over(tab, "head CL", "head D")
  expect highlighted(tab) == ["DOWN"] and tab.count(css(".is-carried")) == 1
  tab.press("ctrl+z")
  expect words(tab) == untouched and in_hand(tab) == []
  expect tab.count(css(".is-carried, .is-target")) == 0
  tab.pointer_up()
  expect words(tab) == untouched and in_hand(tab) == []
}

test "a second finger's tap doesn't disturb the first one's drag" {
  tab = open_touch_screen(390, 844)
  tab.finger_down("head CL", 28.0, 43.0)
  wait(300ms)
  tab.finger_move("head D", 28.0, 43.0)
  tab.finger_down("tail CK", 28.0, 43.0, finger: 2)
  tab.finger_up(finger: 2)
  expect highlighted(tab) == ["DAWN"] and words(tab) == untouched
  tab.finger_up()
  expect words(tab) == ["DUB", "CROCK", "CLAWN"] and in_hand(tab) == []
}

test "a dragged bone is the one in hand, so the keyboard can swap it or put it down" {
  (bone, after) = each(("head D", "DUB CROCK CLAWN"), ("head CL", "CLUB CROCK DAWN"))
  tab = open_tab("/")
  tab.click("tail B")
  drag_over(tab, "head CL", "head CR")
  expect in_hand(tab) == ["CL"] and advice(tab) == "Choose another head to swap with CL."
  tab.press_in(bone, "enter")
  tab.pointer_up()
  expect words(tab).join(" ") == after and in_hand(tab) == []
}

fn hold(tab: BrowserTab, bone: Str, time: Duration) {
  tab.finger_down(bone, 28.0, 43.0)
  wait(time)
  tab.finger_up()
}

fn expect_just_the_heads_swapped(tab: BrowserTab) {
  expect words(tab) == ["DUB", "CROCK", "CLAWN"] and in_hand(tab) == []
  tab.click("Undo")
  expect words(tab) == untouched and tab.is_disabled("Undo")
}

test "two taps make one swap, however slow they are" {
  (first, second) = each((0ms, 300ms), (1s, 1s))
  tab = open_touch_screen(390, 844)
  hold(tab, "head CL", first)
  hold(tab, "head D", second)
  expect_just_the_heads_swapped(tab)
}

test "two clicks make one swap, even if the second slips" {
  tab = open_tab("/")
  tab.click("head CL")
  box = tab.bounding_box("head D")
  tab.point_at("head D", box.width / 2.0, box.height / 2.0)
  tab.pointer_down()
  tab.point_at("head D", box.width / 2.0 + each(6.0, 12.0), box.height / 2.0)
  tab.pointer_up()
  expect_just_the_heads_swapped(tab)
}

test "a slow tap picks up a bone of another kind, and a second one puts it down" {
  tab = open_touch_screen(390, 844)
  tab.tap("head CL")
  hold(tab, "tail WN", 1s)
  expect in_hand(tab) == ["WN"] and words(tab) == untouched
  hold(tab, "tail WN", 1s)
  expect in_hand(tab) == [] and words(tab) == untouched
}

test "a finger's drag takes over from a bone that was already chosen" {
  tab = open_touch_screen(390, 844)
  tab.tap("head CL")
  tab.finger_down("head D", 28.0, 43.0)
  wait(300ms)
  tab.finger_move("middle O", 28.0, 43.0)
  tab.finger_up()
  expect words(tab) == ["CLUB", "DOCK", "CRAWN"] and in_hand(tab) == []
}

test "a swipe that begins on a bone scrolls the page, and chooses nothing" {
  tab = open_touch_screen(390, 600)
  top = tab.bounding_box("head CR").y
  tab.finger_down("head CR", 28.0, 80.0)
  tab.finger_move("head CR", 28.0, each(20.0, -80.0))
  tab.finger_up()
  expect tab.bounding_box("head CR").y < top
  expect words(tab) == untouched and in_hand(tab) == []
}

// A plain model of the bones on show, a plinth at a time, and of which one is chosen.
data Table { bones: List<Text>, chosen: Int? = none }

fn Table.tap(edit self, place: Int) {
  @chosen = match @chosen {
    some(first) if first % 3 == place % 3 => {
      @bones.swap(first, place)
      none
    }
    else => place
  }
}

fn Table.drag(edit self, place: Int, to: Int) {
  @bones.swap(place, 3 * (to / 3) + place % 3)
  @chosen = none
}

fn bone_at(place: Int, part: Str = "") -> Text {
  css("#plinth-{place / 3} .bone.{Role.all[place % 3].name} {part}")
}

type Pointer = finger | mouse

fn Pointer.press(self, tab: BrowserTab, target: Str, x: F64, y: F64) {
  if self == :finger { return tab.finger_down(target, x, y) }
  tab.point_at(target, x, y)
  tab.pointer_down()
}

fn Pointer.move(self, tab: BrowserTab, target: Str, x: F64, y: F64) {
  if self == :finger { tab.finger_move(target, x, y) } else { tab.point_at(target, x, y) }
}

fn Pointer.release(self, tab: BrowserTab) {
  if self == :finger { tab.finger_up() } else { tab.pointer_up() }
}

type Course = still | slips | leaves | leaves_and_returns

test "any press that stays in its bone's place is a tap, and any that leaves it is a drag" {
  set_time_limit(3m)
  (pointer, part) = (each(Pointer.finger, :mouse), each("", ".tag"))
  tab = open_touch_screen(390, 844)
  start = Table { bones: tab.texts(css(".bone .tag")) }
  var model = copy start, rng = random.new(part.size)
  var presses = [0ms, 200ms, 300ms, 1s, 3s].flat_map(time => Course.all.map(it => (time, it)))
  rng.shuffle(edit presses)
  for (time, course) in presses {
    // A finger that moves at once is swiping.
    if pointer == :finger and time < 300ms and course != :still { continue }
    place = rng.below(9)
    (pressed, home) = (tab.bounding_box(bone_at(place, part)), tab.bounding_box(bone_at(place)))
    (across, down) = (0.2 + 0.6 * rng.float(), 0.3 + 0.6 * rng.float())
    pointer.press(tab, bone_at(place, part), across * pressed.width, down * pressed.height)
    wait(time)

    other = (place + 1 + rng.below(8)) % 9
    if course is :leaves | :leaves_and_returns { pointer.move(tab, bone_at(other), 28.0, 43.0) }
    if course is :slips | :leaves_and_returns {
      (x, y) = (rng.float() * (home.width - 2.0), rng.float() * (home.height - 2.0))
      pointer.move(tab, bone_at(place), 1.0 + x, 1.0 + y)
    }

    pointer.release(tab)
    match course {
      :still | :slips => model.tap(place)
      :leaves => model.drag(place, other)
      :leaves_and_returns => model.drag(place, place)
    }

    wait(500ms)
    expect tab.texts(css(".bone .tag")) == model.bones
    expect in_hand(tab) == if model.chosen is some(it) { [copy model.bones[it]] } else { [] }
    expect tab.count(css(".is-carried, .is-target")) == 0
    if tab.is_visible("Play again") {
      tab.click("Play again")
      model = copy start
    }
  }
}

test "a slow tap may roll just past a bone's edge, as a quick one may" {
  tab = open_touch_screen(390, 844)
  tab.finger_down("head CL", 2.0, 43.0)
  wait(each(0ms, 1s))
  tab.finger_move("head CL", -4.0, 43.0)
  tab.finger_up()
  expect in_hand(tab) == ["CL"]
}

test "a press that's interrupted in its place leaves the chosen bone chosen" {
  tab = open_touch_screen(390, 844)
  tab.tap("head CL")
  tab.finger_down("head D", 28.0, 43.0)
  wait(each(0ms, 1s))
  expect in_hand(tab) == ["CL"]
  tab.cancel_touch()
  expect in_hand(tab) == ["CL"] and words(tab) == untouched
  expect tab.count(css(".is-carried")) == 0
}

test "a slow tap that wins presses nothing in the report, which scrolls under the finger" {
  tab = open_touch_screen(390, 300)
  swap(tab, "head CL", "head D")
  swap(tab, "middle O", "middle A")
  tab.tap("tail CK")
  hold(tab, "tail B", 300ms)
  expect words(tab) == ["DUCK", "CRAB", "CLOWN"] and tab.is_focused(css(".report h2"))
}

// Drags a bone by its middle, in a window that's too short for the page.
fn drag_in_short_window(bone: Str, to: Str, x: F64, y: F64) -> BrowserTab {
  tab = open_tab("/")
  tab.resize(800, 600)
  tab.hover(bone)
  tab.pointer_down()
  tab.point_at(to, x, y)
  tab
}

// The pointer is at the middle of the carried bone, so this doesn't move it.
fn turn_wheel(tab: BrowserTab, distance: F64) {
  tab.scroll_by(css(".is-carried"), 0.0, distance)
  wait(100ms)
}

test "a bone that's dropped after a scroll goes to the skeleton that's now under it" {
  tab = drag_in_short_window("head CL", "head CR", 50.0, 100.0)
  piece = tab.bounding_box(css(".is-carried"))
  expect highlighted(tab) == ["CROCK"]
  turn_wheel(tab, 2000.0)
  expect highlighted(tab) == ["DAWN"]
  expect (tab.bounding_box(css(".is-carried")).y - piece.y).abs() < 1.5
  tab.pointer_up()
  expect words(tab) == ["DUB", "CROCK", "CLAWN"]
}

test "a bone goes back if a scroll has left no other skeleton under it" {
  tab = drag_in_short_window("head CL", "tail CK", 50.0, 100.0)
  expect highlighted(tab) == ["CROCK"]
  turn_wheel(tab, 2000.0)
  expect highlighted(tab) == []
  tab.pointer_up()
  expect words(tab) == untouched and in_hand(tab) == []
}

test "however the page moves under a drag, the bone trades with the skeleton under the pointer" {
  set_time_limit(3m)
  tab = open_tab("/?wing=rotunda&number=2")
  var model = Table { bones: tab.texts(css(".bone .tag")) }, rng = random.new(2)
  for round in 0..24 {
    tab.resize(800, 500)
    place = rng.below(model.bones.size)
    tab.hover(bone_at(place))
    tab.pointer_down()
    pointer = BoundingBox { x: 600.0 * rng.float(), y: 500.0 * rng.float(), width: 1, height: 1 }
    museum = tab.bounding_box(css(".museum"))
    tab.point_at(bone_at(place), -20.0, 50.0)
    tab.point_at(css(".museum"), pointer.x - museum.x, pointer.y - museum.y)
    piece = tab.bounding_box(css(".is-carried"))

    if round % 3 < 2 {
      tab.scroll_by(css(".is-carried"), 0.0, F64(rng.between(-300, 300)))
    } else {
      tab.resize(rng.between(600, 1200), 500)
    }

    wait(100ms)
    under =
      tab.bounding_boxes(css(".exhibit")).find_where(it => it.overlaps(pointer)) else place / 3
    expect highlighted(tab) == if under == place / 3 { [] } else { [copy words(tab)[under]] }
    now = tab.bounding_box(css(".is-carried"))
    expect (now.x - piece.x).abs() < 1.5 and (now.y - piece.y).abs() < 1.5

    tab.pointer_up()
    model.drag(place, 3 * under)
    expect tab.texts(css(".bone .tag")) == model.bones
    wait(500ms)
  }
}

test "while a bone glides in, a press where its label will be chooses it" {
  tab = open_touch_screen(390, 844)
  (home, label) = (tab.bounding_box(bone_at(0)), tab.bounding_box(bone_at(0, ".tag")))
  swap(tab, "head CL", "head D")
  tab.finger_down(bone_at(0), home.width / 2.0, label.y + label.height / 2.0 - home.y)
  wait(each(0ms, 1s))
  tab.finger_up()
  expect in_hand(tab) == ["D"]
}
