import test_tabs { BoundingBox, BrowserTab, css, open_tab }
import ../helpers { circled, counts_left, crossed, on_worksheet, open_touch_screen, open_worksheet, swap, words, words_that_are }
import ../reader { labels_of, mounts_on, open_collection }
import ../rules/dig { Collection, Wing }
import ../rules/model

with test_tabs

test "the catalog lists each word that the bones can spell, under its head" {
  tab = open_worksheet("/")
  expect tab.texts(css("dialog h3")) == ["CL", "CR", "D"]
  expect tab.texts(css("dialog strong")).join(" ")
    == "CLACK CLOCK CLOWN CLUB CLUCK CRAB CRACK CROCK CROWN DAB DAWN DOCK DOWN DUB DUCK"
  expect tab.texts(css("dialog small")).last() == "edible, animal, flies, water"
  tab.click("Close")
  expect tab.count(css("dialog")) == 0
}

test "in every wing, the catalog has just the words that the model spells from the bones on show" {
  set_time_limit(2m)
  wing = Wing.all[each(0..Wing.all.size)]
  tab = open_collection(Collection { wing, number: each(3, 77, 250, 499) })
  on_show = mounts_on(tab)
  heads = model.column(on_show, :head).sorted()
  tab.click("Catalog")
  expect tab.texts(css("dialog h3")) == heads.map(head => head.upper_ascii())
  for place, head in heads {
    section = "dialog section:nth-child({place + 1})"
    expected = model.spellable(on_show).filter(mount => mount.head == head)
    expect tab.texts(css("{section} strong")) == expected.map(it => model.word(it).upper_ascii())
    expect tab.texts(css("{section} small:not(:empty)"))
      == expected.map(it => labels_of(it).join(", ")).filter(labels => not labels.is_empty())
  }
}

test "the worksheet shows each word's chunks, how many are left, and the notes and telegrams" {
  tab = open_tab("/")
  tab.click("Hint")
  notes = tab.texts(css(".note p"))
  tab.click("Catalog")
  expect tab.texts(css("dialog .word .tag"))[..9]
    == ["CL", "A", "CK", "CL", "O", "CK", "CL", "O", "WN"]
  expect counts_left(tab) == ["CL 5 left", "CR 4 left", "D 6 left"]
  expect notes.size == 4 and tab.texts(css("dialog .note p")) == notes
}

test "a circle dims the words that share a bone with it, and those can't be circled" {
  tab = open_worksheet("/")
  tab.click("Cross out DUCK")
  tab.click("Circle CLUB")
  expect crossed(tab) == "DUCK" and circled(tab) == "CLUB"
  dimmed = "CLACK CLOCK CLOWN CLUCK CRAB DAB DUB DUCK"
  expect words_that_are(tab, ["dimmed", "crossed out and dimmed"]) == dimmed
  expect tab.texts(css(".is-dimmed strong")).join(" ") == dimmed
  expect tab.texts(css(".is-crossed strong, .is-circled strong")) == ["CLUB", "DUCK"]
  expect tab.is_disabled("Circle CRAB") and tab.is_enabled("Circle CRACK")
  expect counts_left(tab) == ["CL 1 left", "CR 3 left", "D 3 left"]

  // A dimmed word can still gain a cross or lose one.
  tab.click("Cross out DUCK")
  tab.click("Cross out CRAB")
  tab.click("Circle CLUB")
  expect crossed(tab) == "CRAB" and counts_left(tab) == ["CL 5 left", "CR 3 left", "D 6 left"]
}

test "the keyboard crosses a word out, circles it and clears it, and keeps its place" {
  tab = open_worksheet("/")
  tab.press_in("Cross out DOCK", "enter")
  expect crossed(tab) == "DOCK" and tab.attribute("Cross out DOCK", "aria-pressed") == "true"
  tab.press("tab")
  tab.press("space")
  expect crossed(tab) == "" and circled(tab) == "DOCK"
  expect tab.attribute("Cross out DOCK", "aria-pressed") == "false"
  tab.press("space")
  expect crossed(tab) == "" and circled(tab) == "" and tab.is_focused("Circle DOCK")
}

test "wrong marks don't spoil a flawless win, which freezes them until Play again" {
  tab = open_tab("/")
  on_worksheet(tab, ["Cross out DUCK", "Circle CLUB"])
  expect words(tab) == ["CLUB", "CROCK", "DAWN"] and tab.is_disabled("Undo")
  helpers.solve_first_collection(tab)
  expect tab.texts(css(".report h2")) == ["A flawless restoration!"]
  tab.click("Catalog")
  expect crossed(tab) == "DUCK" and circled(tab) == "CLUB"
  expect tab.count(css(".worksheet button:enabled")) == 0

  tab.click("Close")
  tab.click("Play again")
  tab.click("Catalog")
  expect crossed(tab) == "" and circled(tab) == "" and tab.is_enabled("Circle CLUB")
}

test "marks outlast Undo, Start over and a reload, and Clear marks clears just this room's" {
  tab = open_tab("/")
  swap(tab, "head CL", "head D")
  on_worksheet(tab, ["Cross out DOCK", "Circle CRAB"])
  tab.click("Undo")
  expect words(tab) == ["CLUB", "CROCK", "DAWN"]
  swap(tab, "head CL", "head D")
  tab.click("Start over")
  tab.reload()
  tab.click("Catalog")
  expect crossed(tab) == "DOCK" and circled(tab) == "CRAB"

  tab.visit("/?wing=cabinet&number=2")
  on_worksheet(tab, ["Circle PEAR"])
  tab.visit("/?wing=cabinet&number=1")
  swap(tab, "head CL", "head D")
  tab.click("Catalog")
  tab.click("Clear marks")
  expect counts_left(tab) == ["CL 5 left", "CR 4 left", "D 6 left"]
  expect words(tab) == ["DUB", "CROCK", "CLAWN"]
  tab.visit("/?wing=cabinet&number=2")
  tab.click("Catalog")
  expect crossed(tab) == "" and circled(tab) == "PEAR"
}

fn is_inside(inner: BoundingBox, outer: BoundingBox) -> Bool {
  inner.x >= outer.x - 1.0
    and inner.y >= outer.y - 1.0
    and inner.x + inner.width <= outer.x + outer.width + 1.0
    and inner.y + inner.height <= outer.y + outer.height + 1.0
}

// Whether all of the box is on the screen, in the part of its pane that isn't scrolled away.
fn is_in_view(tab: BrowserTab, box: BoundingBox, pane: Str, width: F64) -> Bool {
  is_inside(box, tab.bounding_box(css(pane)))
    and is_inside(box, BoundingBox { x: 0.0, y: 0.0, width, height: 800.0 })
}

const most_words = "/?wing=rotunda&number=419"

test "on a laptop, all the notes stay in view beside any word that's being marked" {
  set_time_limit(6m)
  tab = open_tab(most_words)
  tab.resize(1280, 800)
  tab.click("Catalog")
  listed = tab.texts(css("dialog .word strong"))
  expect listed.size == 101 and tab.count(css("dialog .note")) == 11
  notes = tab.bounding_box(css("dialog .notes"))
  expect is_in_view(tab, notes, ".evidence", 1280.0)
  for word in listed {
    tab.click("Cross out {word}")
    expect tab.bounding_box(css("dialog .notes")) == notes
  }

  expect crossed(tab) == listed.join(" ")
  expect not tab.bounding_box(css(".evidence")).overlaps(tab.bounding_box(css("dialog .words")))
}

test "on a phone, the notes can be read and every word marked by touch, with no sideways scroll" {
  set_time_limit(6m)
  tab = open_touch_screen(390, 800, address: most_words)
  tab.tap("Catalog")
  listed = tab.texts(css("dialog .word strong"))
  for word in listed { tab.tap("Cross out {word}") }
  tab.tap("Circle RUT")
  expect crossed(tab) == listed[..100].join(" ") and circled(tab) == "RUT"
  expect not tab.overflows_horizontally(css("html, dialog, .evidence, dialog .words"))

  expect is_in_view(tab, tab.bounding_box(css("dialog .note:first-child")), ".evidence", 390.0)
  tab.scroll_by(css(".evidence"), 0.0, 1000.0)
  expect is_in_view(tab, tab.bounding_box(css("dialog .note:last-child")), ".evidence", 390.0)
}

test "each step's reason is in view, and its button stays put, however far the words are scrolled" {
  set_time_limit(3m)
  width = each(1280, 390)
  tab = open_tab(most_words)
  tab.resize(width, 800)
  tab.click("Catalog")
  tab.scroll_by(css("dialog .words"), 0.0, 5000.0)
  button = tab.bounding_box("Explain a step")
  while helpers.explain(tab, 1) != ["Every word is circled. Now swap the bones."] {
    expect is_in_view(tab, tab.bounding_box(css(".reason")), "dialog", F64(width))
    expect tab.bounding_box("Explain a step") == button
  }
}

fn after_a_step(address: Str, width: Int, height: Int) -> BrowserTab {
  tab = open_touch_screen(width, height, address: address)
  tab.tap("Catalog")
  tab.tap("Explain a step")
  tab
}

// Scrolls each of a pane's items to the pane's top, if it has to, and expects to see all of it.
fn expect_all_in_reach(tab: BrowserTab, pane: Str, items: Str) {
  window = tab.bounding_box(css("dialog {pane}"))
  expect is_inside(window, tab.bounding_box(css("dialog")))
  var boxes = tab.bounding_boxes(css("dialog {items}"))
  var headings = headings_in(tab, pane)
  for i in 0..boxes.size {
    if not is_clear(boxes[i], window, headings) {
      top = window.y + (headings.first()?.height else 0.0)
      tab.scroll_by(css("dialog {pane}"), 0.0, boxes[i].y - top - 1.0)
      boxes = tab.bounding_boxes(css("dialog {items}"))
      headings = headings_in(tab, pane)
    }

    expect is_clear(boxes[i], window, headings)
  }
}

// These stay at the top of the words, and may cover one.
fn headings_in(tab: BrowserTab, pane: Str) -> List<BoundingBox> {
  if pane == ".words" { tab.bounding_boxes(css("dialog .heads header")) } else { [] }
}

fn is_clear(box: BoundingBox, window: BoundingBox, headings: [BoundingBox]) -> Bool {
  inner = BoundingBox { ..box, y: box.y + 1.0, height: box.height - 2.0 }
  is_inside(box, window) and not headings.any(it => it.overlaps(inner))
}

fn expect_whole_worksheet_in_reach(tab: BrowserTab) {
  expect_all_in_reach(tab, ".reason", ".reason > *")
  expect_all_in_reach(tab, ".evidence", ".note")
  expect_all_in_reach(tab, ".words", ".word")
}

test "on a small phone held sideways, a step leaves the words there to be marked" {
  set_time_limit(2m)
  (width, height) = each((640, 280), (568, 320))
  tab = after_a_step("/", width, height)
  expect crossed(tab) == "CLACK CROCK CROWN DAB DAWN" and tab.count(css("dialog .note")) == 3
  expect_whole_worksheet_in_reach(tab)
  tab.tap("Circle DUCK")
  expect circled(tab) == "DUCK"
}

test "on a small phone held sideways, each of the most words is in reach after a step" {
  set_time_limit(4m)
  (width, height) = each((640, 280), (568, 320))
  tab = after_a_step(most_words, width, height)
  expect tab.count(css("dialog .word")) == 101
  expect_whole_worksheet_in_reach(tab)
  tab.tap("Circle RUT")
  expect circled(tab) == "RUT"
}

// Of the steps from a blank worksheet, Rotunda 20's first has the longest reason, and Rotunda 382
// has a word with the longest list of traits.
test "in a window of any shape, the longest reason leaves every word and note in reach" {
  set_time_limit(6m)
  tab = after_a_step("/?wing=rotunda&number={each(20, 382)}", 1280, 800)
  shapes = [(568, 320), (640, 280), (667, 331), (833, 280), (1400, 300), (844, 390), (568, 481)]
  for (width, height) in shapes[..] + [(568, 568), (320, 568)] {
    tab.resize(width, height)
    expect is_inside(tab.bounding_box(css("dialog")), BoundingBox {
      x: 0.0,
      y: 0.0,
      width: F64(width),
      height: F64(height),
    })

    expect not tab.overflows_horizontally(css("dialog, .evidence, dialog .words, .reason"))
    panes = tab.bounding_boxes(css("dialog :is(.words, .evidence, .reason, .buttons)"))
    expect panes.all(pane => panes.count(it => it.overlaps(pane)) == 1)
    expect_whole_worksheet_in_reach(tab)
  }
}
