// Every word, note and reason on the worksheet can be reached, in a window of any size.
import test_tabs { BoundingBox, BrowserTab, css, open_tab }
import ../helpers { circled, crossed, explain, open_touch_screen }

with test_tabs

const most_words = "/?wing=rotunda&number=419"
const notes_pane = "dialog .evidence"
const words_pane = "dialog .words"

fn is_inside(inner: BoundingBox, outer: BoundingBox) -> Bool {
  inner.x >= outer.x - 1.0
    and inner.y >= outer.y - 1.0
    and inner.x + inner.width <= outer.x + outer.width + 1.0
    and inner.y + inner.height <= outer.y + outer.height + 1.0
}

fn window_of(width: Int, height: Int) -> BoundingBox {
  BoundingBox { x: 0.0, y: 0.0, width: F64(width), height: F64(height) }
}

// A part of the worksheet that scrolls by itself. Headings stay at its top, and may cover a word.
data Pane { window: BoundingBox, frame: BoundingBox, headings: List<BoundingBox> }

fn Pane.new(tab: BrowserTab, selector: Str, window: BoundingBox) -> Pane {
  Pane { window, frame: tab.bounding_box(css(selector)), headings: headings_in(tab, selector) }
}

fn headings_in(tab: BrowserTab, selector: Str) -> List<BoundingBox> {
  if selector == words_pane { tab.bounding_boxes(css("dialog .heads header")) } else { [] }
}

// Whether all of the box is in the window, and is neither scrolled away nor under a heading.
fn Pane.shows(self, box: BoundingBox) -> Bool {
  inner = BoundingBox { ..box, y: box.y + 1.0, height: box.height - 2.0 }
  is_inside(box, @window) and is_inside(box, @frame) and not @headings.any(it => it.overlaps(inner))
}

// Scrolls each of a pane's items to the pane's top, if it has to, and expects to see all of it.
fn expect_all_in_reach(tab: BrowserTab, window: BoundingBox, selector: Str, items: Str) {
  var pane = Pane(tab, selector, window), boxes = tab.bounding_boxes(css("{selector} {items}"))
  expect is_inside(pane.frame, tab.bounding_box(css("dialog")))
  for i in 0..boxes.size {
    if not pane.shows(boxes[i]) {
      top = pane.frame.y + (pane.headings.first()?.height else 0.0)
      tab.scroll_by(css(selector), 0.0, boxes[i].y - top - 1.0)
      pane.headings = headings_in(tab, selector)
      boxes = tab.bounding_boxes(css("{selector} {items}"))
    }

    expect pane.shows(boxes[i])
  }
}

fn expect_whole_worksheet_in_reach(tab: BrowserTab, window: BoundingBox) {
  expect_all_in_reach(tab, window, "dialog .reason", "> *")
  expect_all_in_reach(tab, window, notes_pane, ".note")
  expect_all_in_reach(tab, window, words_pane, ".word")
}

test "on a laptop, all the notes stay in view beside any word that's being marked" {
  set_time_limit(6m)
  tab = open_tab(most_words)
  tab.resize(1280, 800)
  tab.click("Catalog")
  listed = tab.texts(css("dialog .word strong"))
  expect listed.size == 101 and tab.count(css("dialog .note")) == 11
  notes = tab.bounding_box(css("dialog .notes"))
  expect Pane(tab, notes_pane, window_of(1280, 800)).shows(notes)
  for word in listed {
    tab.click("Cross out {word}")
    expect tab.bounding_box(css("dialog .notes")) == notes
  }

  expect crossed(tab) == listed.join(" ")
  expect not tab.bounding_box(css(notes_pane)).overlaps(tab.bounding_box(css(words_pane)))
}

test "on a phone, the notes can be read and every word marked by touch, with no sideways scroll" {
  set_time_limit(6m)
  tab = open_touch_screen(390, 800, address: most_words)
  tab.tap("Catalog")
  listed = tab.texts(css("dialog .word strong"))
  for word in listed { tab.tap("Cross out {word}") }
  tab.tap("Circle RUT")
  expect crossed(tab) == listed[..100].join(" ") and circled(tab) == "RUT"
  expect not tab.overflows_horizontally(css("html, dialog, .evidence, dialog .words"))

  notes = Pane(tab, notes_pane, window_of(390, 800))
  expect notes.shows(tab.bounding_box(css("dialog .note:first-child")))
  tab.scroll_by(css(notes_pane), 0.0, 1000.0)
  expect notes.shows(tab.bounding_box(css("dialog .note:last-child")))
}

test "each step's reason is in view, and its button stays put, however far the words are scrolled" {
  set_time_limit(3m)
  width = each(1280, 390)
  tab = open_tab(most_words)
  tab.resize(width, 800)
  tab.click("Catalog")
  tab.scroll_by(css(words_pane), 0.0, 5000.0)
  button = tab.bounding_box("Explain a step")
  while explain(tab, 1) != ["Every word is circled. Now swap the bones."] {
    expect Pane(tab, "dialog", window_of(width, 800)).shows(tab.bounding_box(css(".reason")))
    expect tab.bounding_box("Explain a step") == button
  }
}

fn after_a_step(address: Str, width: Int, height: Int) -> BrowserTab {
  tab = open_touch_screen(width, height, address: address)
  tab.tap("Catalog")
  tab.tap("Explain a step")
  tab
}

test "on a small phone held sideways, a step leaves the words there to be marked" {
  set_time_limit(2m)
  (width, height) = each((640, 280), (568, 320))
  tab = after_a_step("/", width, height)
  expect crossed(tab) == "CLACK CROCK CROWN DAB DAWN" and tab.count(css("dialog .note")) == 3
  expect_whole_worksheet_in_reach(tab, window_of(width, height))
  tab.tap("Circle DUCK")
  expect circled(tab) == "DUCK"
}

test "on a small phone held sideways, each of the most words is in reach after a step" {
  set_time_limit(4m)
  (width, height) = each((640, 280), (568, 320))
  tab = after_a_step(most_words, width, height)
  expect tab.count(css("dialog .word")) == 101
  expect_whole_worksheet_in_reach(tab, window_of(width, height))
  tab.tap("Circle RUT")
  expect circled(tab) == "RUT"
}

// Of the steps from a blank worksheet, Rotunda 20's first has the longest reason, and Rotunda 382
// has a word with the longest list of traits.
test "in a window of any shape, the longest reason leaves every word and note in reach" {
  set_time_limit(6m)
  tab = after_a_step("/?wing=rotunda&number={each(20, 382)}", 1280, 800)
  shapes = [(568, 320), (640, 280), (667, 331), (833, 280), (1400, 300), (844, 390), (568, 481)]
  for (width, height) in shapes[..] + [(568, 568), (320, 568)] {
    tab.resize(width, height)
    expect is_inside(tab.bounding_box(css("dialog")), window_of(width, height))
    expect not tab.overflows_horizontally(css("dialog, .evidence, dialog .words, .reason"))
    panes = tab.bounding_boxes(css("dialog :is(.words, .evidence, .reason, .buttons)"))
    expect panes.all(pane => panes.count(it => it.overlaps(pane)) == 1)
    expect_whole_worksheet_in_reach(tab, window_of(width, height))
  }
}
