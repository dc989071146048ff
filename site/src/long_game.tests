// A player wanders through a room in two tabs, with swaps, hints and wins, beside a plain model.
import random
import test_tabs { BrowserTab, css }
import ./helpers { swap, verdicts, words }
import ./reader { labels_of, mounts_on, notes_on, open_collection }
import ./rules/bones { Mount, Role }
import ./rules/dig { Collection, Wing }
import ./rules/model
import ./rules/notes { Note }

with test_tabs

// The weights say how often the wandering player takes each action.
table RoomAction | weight: F64 {
  mend           | 8.0
  muddle         | 2.0
  undo           | 2.0
  hint           | 1.0
  restart        | 0.5
  reload         | 0.5
}

// A plain model of one room. It keeps each position in turn, where the page keeps the swaps.
data Room {
  originals: List<Mount>,
  notes: List<Note>,
  positions: List<List<Mount>>,
  hints: List<Note> = [],
  wins: Int = 0,
}

fn Room.on_show(self) -> List<Mount> { @positions[@positions.size - 1] }

fn Room.is_won(self) -> Bool { Set.of(@on_show()) == Set.of(@originals) }

fn Room.trade(edit self, tab: BrowserTab, role: Role, from: Int, to: Int) {
  var columns = Role.all.map(it => model.column(@on_show(), it))
  labels = columns[Int(role)].map(letters => "{role.name} {letters.upper_ascii()}")
  swap(tab, labels[from], labels[to])
  columns[Int(role)].swap(from, to)
  @positions.push(List.filled_by(labels.size, i => {
    Mount { head: columns[0][i], middle: columns[1][i], tail: columns[2][i] }
  }))

  if @is_won() { @wins += 1 }
}

// Brings one bone to the head that it belongs with.
fn Room.mend(edit self, tab: BrowserTab) {
  for role in [Role.middle, :tail] {
    for original in @originals {
      to = model.column(@on_show(), :head).find(original.head) else panic("a head is lost")
      from =
        model.column(@on_show(), role).find(original.letters(role)) else panic("a bone is lost")
      if from != to { return @trade(tab, role, from, to) }
    }
  }
}

fn Room.ask_for_hint(edit self, tab: BrowserTab) {
  if tab.is_disabled("Hint") { return }
  tab.click("Hint")
  hint = notes_on(tab)[0]
  expect model.is_true(hint, @originals) and not model.is_true(hint, @on_show())
  expect not (@hints + @notes).has(hint)
  @hints.insert(0, hint)
}

fn Room.expect_shown(self, tab: BrowserTab) {
  (on_show, notebook) = (@on_show(), @hints + @notes)
  expect mounts_on(tab) == on_show and notes_on(tab) == notebook
  expect words(tab) == on_show.map(mount => model.word(mount).upper_ascii())
  expect verdicts(tab).map(it => it == "Agrees") == notebook.map(it => model.is_true(it, on_show))
  expect tab.count(css(".seal")) == Int(@wins > 0)
  expect tab.texts(css("[aria-label=Menagerie] b"))
    == if @wins > 0 { ["{on_show.size}"] } else { [] }
  expect tab.count(css(".beast")) == if @is_won() { on_show.size } else { 0 }
  if @is_won() {
    help = if @hints.is_empty() { "no" } else { "{@hints.size}" }
    expect tab.has_text(css(".report"), "With {help} hint")
    expect tab.has_text(css(".report"), "it took you {@positions.size - 1} swap")
  } else {
    expect tab.texts(css(".placard small")) == on_show.map(mount => placard_for(mount))
    expect tab.is_enabled("Undo") == (@positions.size > 1)
  }
}

fn placard_for(mount: Mount) -> Text {
  if not model.is_word(mount) { return "not in the catalog" }
  if labels_of(mount).is_empty() { "a word" } else { labels_of(mount).join(" · ") }
}

test "two tabs that share a wandering game both agree with a plain model after every action" {
  set_time_limit(3m)
  here = Collection { wing: each(Wing.cabinet, :gallery, :vaults), number: 12 }
  found = here.dig()
  tabs = [open_collection(here), open_collection(here)]
  var room = Room { originals: found.originals, notes: found.notes, positions: [found.start] }
  var rng = random.new(Int(here.wing)), taken = Set<RoomAction>()

  // It goes on until it has won twice, and has taken every kind of action partway through a game.
  while room.wins < 2 or taken.size < RoomAction.all.size {
    tab = tabs[rng.below(2)]
    if room.is_won() {
      tab.click("Play again")
      room = Room { ..room, positions: [found.start], hints: [] }
    } else {
      weights = RoomAction.all.map(it => it.weight)
      action = RoomAction.all[rng.weighted(weights) else panic("there are no actions")]
      has_begun = room.positions.size > 1
      if has_begun { taken.add(action) }
      match action {
        :mend => room.mend(tab)
        :muddle => {
          plinths = rng.sample(List.filled_by(found.start.size, i => i), 2)
          room.trade(tab, Role.all[rng.below(3)], plinths[0], plinths[1])
        }
        :undo => if has_begun {
          tab.click("Undo")
          _ = room.positions.pop()
        }
        :hint => room.ask_for_hint(tab)
        :restart => if has_begun {
          tab.click("Start over")
          room.positions.truncate(1)
        }
        :reload => tab.reload()
      }
    }

    for watching in tabs { room.expect_shown(watching) }
  }
}
