// A player works on one worksheet in two tabs, with marks, steps and hints, beside its model.
import random
import test_tabs { BrowserTab, css }
import ./helpers { circled, counts_left, crossed, reason, swap, words_that_are }
import ./reader { notes_on, open_collection }
import ./rules/bones { Mount }
import ./rules/dig { Collection, Wing }
import ./rules/model
import ./rules/worksheet { Mark }
import ./rules/worksheet_model { Paper }

with test_tabs

type WorksheetAction =
  | mark
  | explain
  | clear_marks
  | hint
  | swap_and_undo
  | swap_and_restart
  | reload

test "two tabs that share a worksheet agree with its model, and no move forgets any help" {
  set_time_limit(5m)
  here = Collection { wing: each(Wing.cabinet, :vaults), number: 12 }
  found = here.dig()
  tabs = [open_collection(here), open_collection(here)]
  var paper = Paper(found.originals, found.notes), help = 0, rng = random.new(Int(here.wing))
  var actions = WorksheetAction.all[..] + WorksheetAction.all
  actions.grow_by(6, :mark)
  actions.grow_by(6, :explain)
  rng.shuffle(edit actions)
  for tab in tabs { tab.click("Catalog") }
  for action in actions {
    tab = tabs[rng.below(2)]
    had_reason = reason(tab) != ""
    var has_reason = action == :explain
    match action {
      :mark => {
        word = copy paper.words[rng.below(paper.words.size)]
        (verb, mark, is_on) = if paper.is_dimmed(word) or rng.below(2) == 0 {
          ("Cross out", Mark.cross, paper.crossed.has(word))
        } else {
          ("Circle", Mark.circle, paper.circled.has(word))
        }

        tab.click("{verb} {model.word(word).upper_ascii()}")
        paper.put(word, if is_on { none } else { mark })
      }
      :explain => {
        tab.click("Explain a step")
        if paper.take_step() is not :all_circled | :stuck { help += 1 }
      }
      :clear_marks => {
        tab.click("Clear marks")
        paper = Paper(found.originals, paper.notebook)
      }
      else => {
        tab.click("Close")
        if action == :hint {
          tab.click("Hint")

          // A press that gives no hint isn't a move, so a step's reason stays.
          if paper.take_hint(found.start) is none { has_reason = had_reason } else { help += 1 }
        } else if action == :reload {
          tab.reload()
        } else {
          heads = found.start.map(mount => "head {mount.head.upper_ascii()}")
          swap(tab, heads[0], heads[1])
          tab.click(if action == :swap_and_undo { "Undo" } else { "Start over" })
        }

        tab.click("Catalog")
      }
    }

    // Only a step has anything to say about the marks.
    expect (reason(tab) != "") == has_reason
    for watching in tabs { expect_paper_shown(watching, paper) }
  }

  tabs[0].click("Close")
  reader.solve(tabs[0])
  expect tabs[1].has_text(css(".report"), "With {help} hints")
}

fn expect_paper_shown(tab: BrowserTab, paper: Paper) {
  // The notebook is on the desk, and again in the worksheet.
  expect notes_on(tab) == paper.notebook + paper.notebook
  expect crossed(tab) == as_listed(paper.crossed) and circled(tab) == as_listed(paper.circled)
  expect words_that_are(tab, ["left", "circled"]) == as_listed(paper.left())
  expect counts_left(tab) == model.column(paper.originals, :head).sorted().map(head => {
    "{head.upper_ascii()} {paper.left().count(word => word.head == head)} left"
  })
}

fn as_listed(mounts: [Mount]) -> Text {
  mounts
    .sorted_by(it => ("{it.head}", model.word(it)))
    .map(it => model.word(it).upper_ascii())
    .join(" ")
}
