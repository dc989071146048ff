import random
import test_tabs { BrowserTab, css, open_tab }
import ./helpers { circled, crossed, open_with_save, saved_text, verdicts, words, write_save }
import ./reader { labels_of, mounts_on, notes_on, open_collection }
import ./rules/bones { Mount, Role }
import ./rules/model
import ./rules/notes { Note }
import ./rules/worksheet_model { Paper }

with test_tabs

// A win in the first collection, with one hint, as the first version of the page saved it.
const saved_win = `{"entries":[{"collection":{"wing":"cabinet","number":1},"progress":{"swaps":[`
  + `{"role":"head","from":0,"to":2},{"role":"middle","from":1,"to":2},`
  + `{"role":"tail","from":0,"to":1}],"hints":[1]}}],"restored":[{"wing":"cabinet","number":1}],`
  + `"creatures":[{"mount":{"head":"d","middle":"u","tail":"ck"},`
  + `"skull":"horned","frame":"shelled","tail":"plume"}]}`

test "a game that the first version saved opens as it was left" {
  tab = open_with_save(saved_win)
  expect words(tab) == ["DUCK", "CRAB", "CLOWN"] and tab.texts(css("nav b")) == ["1 restored"]
  expect tab.texts(css(".telegram p")) == ["The middle U and the tail CK were found together."]
  tab.click("Menagerie")
  expect tab.texts(css("dialog small")) == ["Duckoceratops edulis"]
}

// Two swaps and a hint in Gallery 161, as they were saved before its puzzle was replaced.
const saved_in_old_puzzle = `{"entries":[{"collection":{"wing":"gallery","number":161},"progress":`
  + `{"swaps":[{"role":"middle","from":2,"to":0},{"role":"tail","from":2,"to":3}],"hints":[0]}}],`
  + `"restored":[],"creatures":[]}`

test "a room whose puzzle was replaced opens at its new start, and is then saved like any other" {
  tab = open_with_save(saved_in_old_puzzle)
  expect tab.address() == "/?wing=gallery&number=161"
  expect words(tab) == ["HILL", "BUN", "LAP", "PAIL"]
  expect tab.count(css(".telegram")) == 0 and tab.is_disabled("Undo")

  helpers.swap(tab, "head H", "head P")
  tab.reload()
  expect words(tab) == ["PILL", "BUN", "LAP", "HAIL"] and tab.count(css(".telegram")) == 0
  tab.click("Undo")
  expect words(tab) == ["HILL", "BUN", "LAP", "PAIL"] and tab.is_disabled("Undo")
}

// A win in Vaults 247, as it was saved before its puzzle was replaced.
const won_in_old_puzzle = `{"entries":[{"collection":{"wing":"vaults","number":247},"progress":`
  + `{"swaps":[{"role":"middle","from":0,"to":1},{"role":"tail","from":0,"to":1},`
  + `{"role":"middle","from":1,"to":3},{"role":"tail","from":1,"to":3},`
  + `{"role":"middle","from":2,"to":3}],"hints":[]}}],"restored":[{"wing":"vaults","number":247}],`
  + `"creatures":[{"mount":{"head":"je","middle":"ll","tail":"y"},`
  + `"skull":"beaked","frame":"shelled","tail":"spiked"},`
  + `{"mount":{"head":"bu","middle":"ck","tail":"et"},`
  + `"skull":"horned","frame":"runner","tail":"spade"},`
  + `{"mount":{"head":"ca","middle":"st","tail":"le"},`
  + `"skull":"antlered","frame":"sailed","tail":"fluke"},`
  + `{"mount":{"head":"po","middle":"tt","tail":"er"},`
  + `"skull":"lofty","frame":"plated","tail":"curl"}]}`

fn menagerie_of(tab: BrowserTab) -> List<Text> {
  tab.click("Menagerie")
  residents = tab.texts(css("dialog strong"))
  tab.press("escape")
  residents
}

test "a win in a puzzle that was replaced keeps its seal and its creatures, and is counted once" {
  set_time_limit(2m)
  tab = open_with_save(won_in_old_puzzle, address: "/?wing=vaults&number=247")
  expect words(tab) == ["GANNET", "BOBBLE", "RANGER", "BANDIT"] and tab.is_disabled("Undo")
  expect tab.count(css(".seal")) == 1 and tab.count(css(".report")) == 0
  expect tab.texts(css("nav [aria-current] b")) == ["1 restored"]
  old_words: List<Text> = ["POTTER", "CASTLE", "BUCKET", "JELLY"]
  expect menagerie_of(tab) == old_words

  reader.solve(tab)
  tab.reload()
  expect tab.count(css(".seal")) == 1 and tab.count(css(".report")) == 1
  expect tab.texts(css("nav [aria-current] b")) == ["1 restored"]
  expect menagerie_of(tab) == ["BANGLE", "RABBIT", "BONNET", "GANDER"] + old_words
}

test "a swap doesn't erase a win that another tab saved at the same moment" {
  tab = open_tab("/?wing=gallery&number=1")
  write_save(tab, saved_win, is_heard: false)
  expect tab.count(css("nav b")) == 0
  helpers.swap(tab, "head H", "head M")
  tab.reload()
  expect words(tab) == ["MOG", "HALL", "PIP", "GUM"] and tab.texts(css("nav b")) == ["1 restored"]
  tab.visit("/?wing=cabinet&number=1")
  expect words(tab) == ["DUCK", "CRAB", "CLOWN"]
}

test "a hint in a tab that missed a save doesn't erase that game" {
  tab = open_tab("/")
  write_save(tab, saved_win, is_heard: false)
  tab.click("Hint")
  tab.reload()
  expect words(tab) == ["DUCK", "CRAB", "CLOWN"]
  expect tab.texts(css(".telegram p")) == ["The middle U and the tail CK were found together."]
}

type Move = swap | winning_swap | undo | start_over | hint | play_again | mark | clear_marks

test "no move in a tab that's behind changes the saved game, and the tab catches up" {
  set_time_limit(2m)
  move = Move.all[each(0..Move.all.size)]
  ahead = open_tab("/", browser: "other")
  helpers.swap(ahead, "tail B", "tail WN")
  ahead.click("Hint")
  newest = saved_text(ahead)

  behind = open_tab("/")
  helpers.swap(behind, "head CL", "head D")
  helpers.swap(behind, "middle O", "middle A")
  if move == :play_again { helpers.swap(behind, "tail B", "tail CK") }
  write_save(behind, newest, is_heard: false)
  match move {
    :swap => helpers.swap(behind, "head CR", "head D")
    :winning_swap => helpers.swap(behind, "tail B", "tail CK")
    :undo => behind.click("Undo")
    :start_over => behind.click("Start over")
    :hint => behind.click("Hint")
    :play_again => behind.click("Play again")
    :mark => helpers.on_worksheet(behind, ["Circle CRAB"])
    :clear_marks => helpers.on_worksheet(behind, ["Clear marks"])
  }

  expect saved_text(behind) == newest
  expect words(behind) == ["CLUWN", "CROCK", "DAB"] and notes_on(behind) == notes_on(ahead)

  // Now that it has caught up, its moves count again.
  behind.click("Undo")
  expect words(behind) == ["CLUB", "CROCK", "DAWN"]
}

// One swap and one hint in the first collection, as they were saved before there were marks.
const saved_unmarked = `{"entries":[{"collection":{"wing":"cabinet","number":1},"progress":`
  + `{"swaps":[{"role":"middle","from":1,"to":2}],"hints":[0]}}],"restored":[],"creatures":[]}`

test "an older save opens unmarked, and a tab that missed a mark is refused its own" {
  tab = open_with_save(saved_unmarked)
  expect words(tab) == ["CLUB", "CRACK", "DOWN"] and tab.count(css(".telegram")) == 1
  tab.click("Catalog")
  expect crossed(tab) == "" and circled(tab) == ""
  tab.click("Cross out DOCK")
  newest = saved_text(tab)

  behind = open_with_save(saved_unmarked, browser: "other")
  write_save(behind, newest, is_heard: false)
  behind.click("Catalog")
  expect crossed(behind) == ""
  behind.click("Circle CRAB")
  expect crossed(behind) == "DOCK" and circled(behind) == ""
  expect saved_text(behind) == newest
}

test "saved marks that couldn't have been made are ignored, and the rest of the save is used" {
  marks = `"marks":{"crossed":["","hippopotamus","dock"],"circled":["club","crab","clawn"]},"hints"`
  tab = open_with_save(saved_unmarked.replace(`"hints"`, marks))
  expect words(tab) == ["CLUB", "CRACK", "DOWN"] and tab.count(css("[role=alert]")) == 0
  tab.click("Catalog")
  expect crossed(tab) == "DOCK" and circled(tab) == "CLUB"

  // The circle that was ignored doesn't come to life once nothing dims it.
  tab.click("Circle CLUB")
  expect crossed(tab) == "DOCK" and circled(tab) == ""
}

test "a tab whose saves have failed isn't taken to be behind, and saves it all when there's room" {
  tab = open_tab("/")
  helpers.swap(tab, "head CL", "head D")
  tab.set_storage_full(true)
  tab.click("Hint")
  helpers.swap(tab, "middle O", "middle A")
  tab.set_storage_full(false)
  helpers.swap(tab, "tail B", "tail CK")
  tab.reload()
  expect words(tab) == ["DUCK", "CRAB", "CLOWN"] and tab.count(css(".telegram")) == 1
}

// The weights say how often the wandering player takes each step.
table Step | weight: F64 {
  mend     | 8.0
  muddle   | 2.0
  undo     | 2.0
  hint     | 1.0
  restart  | 0.5
  reload   | 0.5
}

// A plain model of one room. It keeps each position in turn, where the page keeps the swaps.
data Room {
  originals: List<Mount>,
  notes: List<Note>,
  positions: List<List<Mount>>,
  hints: List<Note> = [],
  wins: Int = 0,
}

fn Room.on_show(self) -> List<Mount> { @positions[@positions.size - 1] }

fn Room.is_won(self) -> Bool { Set.of(@on_show()) == Set.of(@originals) }

fn Room.trade(edit self, tab: BrowserTab, role: Role, from: Int, to: Int) {
  var columns = Role.all.map(it => model.column(@on_show(), it))
  labels = columns[Int(role)].map(letters => "{role.name} {letters.upper_ascii()}")
  helpers.swap(tab, labels[from], labels[to])
  columns[Int(role)].swap(from, to)
  @positions.push(List.filled_by(labels.size, i => {
    Mount { head: columns[0][i], middle: columns[1][i], tail: columns[2][i] }
  }))

  if @is_won() { @wins += 1 }
}

// Brings one bone to the head that it belongs with.
fn Room.mend(edit self, tab: BrowserTab) {
  for role in [Role.middle, :tail] {
    for original in @originals {
      to = model.column(@on_show(), :head).find(original.head) else panic("a head is lost")
      from =
        model.column(@on_show(), role).find(original.letters(role)) else panic("a bone is lost")
      if from != to { return @trade(tab, role, from, to) }
    }
  }
}

fn Room.ask_for_hint(edit self, tab: BrowserTab) {
  if tab.is_disabled("Hint") { return }
  tab.click("Hint")
  hint = notes_on(tab)[0]
  expect model.is_true(hint, @originals) and not model.is_true(hint, @on_show())
  expect not (@hints + @notes).has(hint)
  @hints.insert(0, hint)
}

fn Room.expect_shown(self, tab: BrowserTab) {
  (on_show, notebook) = (@on_show(), @hints + @notes)
  expect mounts_on(tab) == on_show and notes_on(tab) == notebook
  expect words(tab) == on_show.map(mount => model.word(mount).upper_ascii())
  expect verdicts(tab).map(it => it == "Agrees") == notebook.map(it => model.is_true(it, on_show))
  expect tab.count(css(".seal")) == Int(@wins > 0)
  expect tab.texts(css("[aria-label=Menagerie] b"))
    == if @wins > 0 { ["{on_show.size}"] } else { [] }
  expect tab.count(css(".beast")) == if @is_won() { on_show.size } else { 0 }
  if @is_won() {
    help = if @hints.is_empty() { "no" } else { "{@hints.size}" }
    expect tab.has_text(css(".report"), "With {help} hint")
    expect tab.has_text(css(".report"), "it took you {@positions.size - 1} swap")
  } else {
    expect tab.texts(css(".placard small")) == on_show.map(mount => placard_for(mount))
    expect tab.is_enabled("Undo") == (@positions.size > 1)
  }
}

fn placard_for(mount: Mount) -> Text {
  if not model.is_word(mount) { return "not in the catalog" }
  if labels_of(mount).is_empty() { "a word" } else { labels_of(mount).join(" · ") }
}

test "two tabs that share a wandering game both agree with a plain model after every step" {
  set_time_limit(3m)
  here = Collection { wing: each(Wing.cabinet, :gallery, :vaults), number: 12 }
  found = here.dig()
  tabs = [open_collection(here), open_collection(here)]
  var room = Room { originals: found.originals, notes: found.notes, positions: [found.start] }
  var rng = random.new(Int(here.wing)), taken = Set<Step>()

  // It goes on until it has won twice, and has taken every kind of step partway through a game.
  while room.wins < 2 or taken.size < Step.all.size {
    tab = tabs[rng.below(2)]
    if room.is_won() {
      tab.click("Play again")
      room = Room { ..room, positions: [found.start], hints: [] }
    } else {
      step = Step.all[rng.weighted(Step.all.map(it => it.weight)) else panic("there are no steps")]
      has_begun = room.positions.size > 1
      if has_begun { taken.add(step) }
      match step {
        :mend => room.mend(tab)
        :muddle => {
          plinths = rng.sample(List.filled_by(found.start.size, i => i), 2)
          room.trade(tab, Role.all[rng.below(3)], plinths[0], plinths[1])
        }
        :undo => if has_begun {
          tab.click("Undo")
          _ = room.positions.pop()
        }
        :hint => room.ask_for_hint(tab)
        :restart => if has_begun {
          tab.click("Start over")
          room.positions.truncate(1)
        }
        :reload => tab.reload()
      }
    }

    for watching in tabs { room.expect_shown(watching) }
  }
}

type Turn = mark | explain | clear_marks | hint | swap_and_undo | swap_and_restart | reload

test "two tabs that share a worksheet agree with its model, and no move forgets any help" {
  set_time_limit(5m)
  here = Collection { wing: each(Wing.cabinet, :vaults), number: 12 }
  found = here.dig()
  tabs = [open_collection(here), open_collection(here)]
  var paper = Paper(found.originals, found.notes), help = 0, rng = random.new(Int(here.wing))
  var turns: List<Turn> =
    Turn.all[..] + Turn.all + List.filled(6, Turn.mark) + List.filled(6, Turn.explain)
  rng.shuffle(edit turns)
  for tab in tabs { tab.click("Catalog") }
  for turn in turns {
    tab = tabs[rng.below(2)]
    had_reason = helpers.reason(tab) != ""
    var has_reason = turn == :explain
    match turn {
      :mark => {
        word = copy paper.words[rng.below(paper.words.size)]
        (verb, mark, is_on) = if paper.is_dimmed(word) or rng.below(2) == 0 {
          ("Cross out", Mark.cross, paper.crossed.has(word))
        } else {
          ("Circle", Mark.circle, paper.circled.has(word))
        }

        tab.click("{verb} {model.word(word).upper_ascii()}")
        paper.put(word, if is_on { none } else { mark })
      }
      :explain => {
        tab.click("Explain a step")
        if paper.take_step() is not :all_circled | :stuck { help += 1 }
      }
      :clear_marks => {
        tab.click("Clear marks")
        paper = Paper(found.originals, paper.notebook)
      }
      else => {
        tab.click("Close")
        if turn == :hint {
          tab.click("Hint")

          // A press that gives no hint isn't a move, so a step's reason stays.
          if paper.take_hint(found.start) is none { has_reason = had_reason } else { help += 1 }
        } else if turn == :reload {
          tab.reload()
        } else {
          heads = found.start.map(mount => "head {mount.head.upper_ascii()}")
          helpers.swap(tab, heads[0], heads[1])
          tab.click(if turn == :swap_and_undo { "Undo" } else { "Start over" })
        }

        tab.click("Catalog")
      }
    }

    // Only a step has anything to say about the marks.
    expect (helpers.reason(tab) != "") == has_reason
    for watching in tabs { expect_paper_shown(watching, paper) }
  }

  tabs[0].click("Close")
  reader.solve(tabs[0])
  expect tabs[1].has_text(css(".report"), "With {help} hints")
}

fn expect_paper_shown(tab: BrowserTab, paper: Paper) {
  // The notebook is on the desk, and again in the worksheet.
  expect notes_on(tab) == paper.notebook + paper.notebook
  expect crossed(tab) == as_listed(paper.crossed) and circled(tab) == as_listed(paper.circled)
  expect helpers.words_that_are(tab, ["left", "circled"]) == as_listed(paper.left())
  expect helpers.counts_left(tab) == model.column(paper.originals, :head).sorted().map(head => {
    "{head.upper_ascii()} {paper.left().count(word => word.head == head)} left"
  })
}

fn as_listed(mounts: [Mount]) -> Text {
  mounts
    .sorted_by(it => ("{it.head}", model.word(it)))
    .map(it => model.word(it).upper_ascii())
    .join(" ")
}
