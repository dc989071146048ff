// What the page keeps in the browser, and what it makes of a save that's old, damaged or shared.
import test_tabs { BrowserTab, css, open_tab, role }
import ./helpers {
  circled, crossed, explain, on_worksheet, open_with_save, open_worksheet, saved_text,
  solve_first_collection, swap, words, write_save,
}
import ./reader { notes_on }
import ./sample_saves

with test_tabs

// Saving, and coming back

test "a reload keeps the swaps" {
  tab = open_tab("/")
  swap(tab, "middle O", "middle A")
  tab.reload()
  expect words(tab) == ["CLUB", "CRACK", "DOWN"]
}

test "a chosen bone outlasts a hint and a mark, and all three moves are saved in just this text" {
  tab = open_tab("/")
  tab.click("head CL")
  tab.click("Hint")
  on_worksheet(tab, ["Cross out DOCK"])
  expect tab.attribute("head CL", "aria-pressed") == "true"
  tab.click("head D")
  expect words(tab) == ["DUB", "CROCK", "CLAWN"]
  expect saved_text(tab)
    == `{"entries":[{"collection":{"wing":"cabinet","number":1},"progress":{"swaps":[`
      + `{"role":"head","from":0,"to":2}],"hints":[0],"marks":{"crossed":["dock"],"circled":[]},`
      + `"steps":0}}],"restored":[],"creatures":[]}`
}

test "a later visit resumes the collection that was played last" {
  swap(open_tab("/?wing=gallery&number=1"), "head H", "head M")
  expect words(open_tab("/")) == ["MOG", "HALL", "PIP", "GUM"]
}

test "a tab whose saves have failed isn't taken to be behind, and saves it all when there's room" {
  tab = open_tab("/")
  swap(tab, "head CL", "head D")
  tab.set_storage_full(true)
  tab.click("Hint")
  swap(tab, "middle O", "middle A")
  tab.set_storage_full(false)
  swap(tab, "tail B", "tail CK")
  tab.reload()
  expect words(tab) == ["DUCK", "CRAB", "CLOWN"] and tab.count(css(".telegram")) == 1
}

// Saves from earlier versions

test "a game that the first version saved opens as it was left" {
  tab = open_with_save(sample_saves.first_version_win)
  expect words(tab) == ["DUCK", "CRAB", "CLOWN"] and tab.texts(css("nav b")) == ["1 restored"]
  expect tab.texts(css(".telegram p")) == ["The middle U and the tail CK were found together."]
  tab.click("Menagerie")
  expect tab.texts(css("dialog small")) == ["Duckoceratops edulis"]
}

test "an older save opens unmarked, and a tab that missed a mark is refused its own" {
  tab = open_with_save(sample_saves.before_marks)
  expect words(tab) == ["CLUB", "CRACK", "DOWN"] and tab.count(css(".telegram")) == 1
  tab.click("Catalog")
  expect crossed(tab) == "" and circled(tab) == ""
  tab.click("Cross out DOCK")
  newest = saved_text(tab)

  behind = open_with_save(sample_saves.before_marks, browser: "other")
  write_save(behind, newest, is_heard: false)
  behind.click("Catalog")
  expect crossed(behind) == ""
  behind.click("Circle CRAB")
  expect crossed(behind) == "DOCK" and circled(behind) == ""
  expect saved_text(behind) == newest
}

test "a room whose puzzle was replaced opens at its new start, and is then saved like any other" {
  tab = open_with_save(sample_saves.played_in_old_puzzle)
  expect tab.address() == "/?wing=gallery&number=161"
  expect words(tab) == ["HILL", "BUN", "LAP", "PAIL"]
  expect tab.count(css(".telegram")) == 0 and tab.is_disabled("Undo")

  swap(tab, "head H", "head P")
  tab.reload()
  expect words(tab) == ["PILL", "BUN", "LAP", "HAIL"] and tab.count(css(".telegram")) == 0
  tab.click("Undo")
  expect words(tab) == ["HILL", "BUN", "LAP", "PAIL"] and tab.is_disabled("Undo")
}

fn menagerie_of(tab: BrowserTab) -> List<Text> {
  tab.click("Menagerie")
  residents = tab.texts(css("dialog strong"))
  tab.press("escape")
  residents
}

test "a win in a puzzle that was replaced keeps its seal and its creatures, and is counted once" {
  set_time_limit(2m)
  tab = open_with_save(sample_saves.won_in_old_puzzle, address: "/?wing=vaults&number=247")
  expect words(tab) == ["GANNET", "BOBBLE", "RANGER", "BANDIT"] and tab.is_disabled("Undo")
  expect tab.count(css(".seal")) == 1 and tab.count(css(".report")) == 0
  expect tab.texts(css("nav [aria-current] b")) == ["1 restored"]
  old_words: List<Text> = ["POTTER", "CASTLE", "BUCKET", "JELLY"]
  expect menagerie_of(tab) == old_words

  reader.solve(tab)
  tab.reload()
  expect tab.count(css(".seal")) == 1 and tab.count(css(".report")) == 1
  expect tab.texts(css("nav [aria-current] b")) == ["1 restored"]
  expect menagerie_of(tab) == ["BANGLE", "RABBIT", "BONNET", "GANDER"] + old_words
}

// Saves that have been edited or damaged

test "Undo takes back a real swap, even if an impossible one was saved after it" {
  tab = open_tab("/")
  write_save(tab, sample_saves.impossible_swap)
  expect words(tab) == ["DUB", "CROCK", "CLAWN"]
  tab.click("Undo")
  expect words(tab) == ["CLUB", "CROCK", "DAWN"] and tab.is_disabled("Undo")
}

test "saved marks that couldn't have been made are ignored, and the rest of the save is used" {
  marks = `"marks":{"crossed":["","hippopotamus","dock"],"circled":["club","crab","clawn"]},"hints"`
  tab = open_with_save(sample_saves.before_marks.replace(`"hints"`, marks))
  expect words(tab) == ["CLUB", "CRACK", "DOWN"] and tab.count(css("[role=alert]")) == 0
  tab.click("Catalog")
  expect crossed(tab) == "DOCK" and circled(tab) == "CLUB"

  // The circle that was ignored doesn't come to life once nothing dims it.
  tab.click("Circle CLUB")
  expect crossed(tab) == "DOCK" and circled(tab) == ""
}

const warning = "Your saved progress couldn't be read, so the museum has opened empty."

fn alerts(tab: BrowserTab) -> List<Text> { tab.texts(role(:alert)) }

test "a damaged save is announced until a move has been saved, and its text is set aside" {
  tab = open_with_save(sample_saves.damaged)
  expect words(tab) == ["CLUB", "CROCK", "DAWN"] and alerts(tab) == [warning]
  tab.reload()
  expect alerts(tab) == [warning]

  swap(tab, "middle O", "middle A")
  expect alerts(tab) == []
  tab.reload()
  expect words(tab) == ["CLUB", "CRACK", "DOWN"] and alerts(tab) == []
  expect tab.stored(:local, "the-wrong-head.unread") == sample_saves.damaged
}

test "a first visit has no warning" { expect alerts(open_tab("/")) == [] }

test "whatever is wrong with a save, the museum either shows its progress or says why not" {
  set_time_limit(2m)
  sound = sample_saves.one_swap
  text = each(
    sound,
    "",
    "null",
    "[]",
    sound[..sound.size - 1],
    sound.replace("\"number\":1", "\"number\":0"),
    sound.replace("\"from\":1", "\"from\":-1"),
    sound.replace("\"hints\":[]", "\"hints\":7"),
    sound.replace("hall", "attic"),
    sound.replace("horned", "bald"),
    sound.replace("ck", ""),
  )
  tab = open_with_save(text)
  if text == sound {
    expect words(tab) == ["CLUB", "CRACK", "DOWN"] and alerts(tab) == []
  } else {
    expect words(tab) == ["CLUB", "CROCK", "DAWN"] and alerts(tab) == [warning]
  }
}

test "the warning stays in other rooms, and after a move that couldn't be saved" {
  tab = open_with_save(sample_saves.damaged)
  tab.click("Next room")
  expect alerts(tab) == [warning]
  tab.set_storage_full(true)
  tab.click("Hint")
  expect saved_text(tab) == sample_saves.damaged and alerts(tab).has(warning)
  tab.set_storage_full(false)
  swap(tab, "tail R", "tail G")
  expect not alerts(tab).has(warning)
}

test "a tab that's open when the save is damaged warns of it, and its next move saves its game" {
  (tab, other) = (open_with_save(sample_saves.one_swap), open_tab("/"))
  write_save(tab, sample_saves.damaged)
  expect words(tab) == ["CLUB", "CRACK", "DOWN"] and alerts(tab) == [warning]
  tab.click("Hint")
  expect alerts(tab) == [] and alerts(other) == []
  other.reload()
  expect words(other) == ["CLUB", "CRACK", "DOWN"] and other.texts(css("nav b")) == ["1 restored"]
}

test "a tab that missed the damage loses nothing by its next move" {
  tab = open_with_save(sample_saves.one_swap)
  write_save(tab, sample_saves.damaged, is_heard: false)
  tab.click("Hint")
  tab.reload()
  expect words(tab) == ["CLUB", "CRACK", "DOWN"] and tab.texts(css("nav b")) == ["1 restored"]
  expect alerts(tab) == [] and tab.stored(:local, "the-wrong-head.unread") == sample_saves.damaged
}

test "the game goes on if its saved text is damaged, or storage is full" {
  tab = open_with_save(sample_saves.cut_short)
  tab.set_storage_full(true)
  solve_first_collection(tab)
  expect words(tab) == ["DUCK", "CRAB", "CLOWN"]
}

// Several tabs

test "two tabs take turns at one collection, and a third stays in its own room" {
  (first, second) = (open_tab("/"), open_tab("/"))
  elsewhere = open_tab("/?wing=gallery&number=1")
  second.click("tail B")
  swap(first, "head CL", "head D")
  swap(elsewhere, "head H", "head M")
  swap(first, "middle O", "middle A")

  // The skeletons have changed under the second tab, so it has put its bone down.
  expect second.count(css("[aria-pressed=true]")) == 0
  swap(second, "tail B", "tail CK")
  expect words(first) == ["DUCK", "CRAB", "CLOWN"] and words(second) == words(first)
  expect words(elsewhere) == ["MOG", "HALL", "PIP", "GUM"]
}

test "a swap doesn't erase a win that another tab saved at the same moment" {
  tab = open_tab("/?wing=gallery&number=1")
  write_save(tab, sample_saves.first_version_win, is_heard: false)
  expect tab.count(css("nav b")) == 0
  swap(tab, "head H", "head M")
  tab.reload()
  expect words(tab) == ["MOG", "HALL", "PIP", "GUM"] and tab.texts(css("nav b")) == ["1 restored"]
  tab.visit("/?wing=cabinet&number=1")
  expect words(tab) == ["DUCK", "CRAB", "CLOWN"]
}

test "a hint in a tab that missed a save doesn't erase that game" {
  tab = open_tab("/")
  write_save(tab, sample_saves.first_version_win, is_heard: false)
  tab.click("Hint")
  tab.reload()
  expect words(tab) == ["DUCK", "CRAB", "CLOWN"]
  expect tab.texts(css(".telegram p")) == ["The middle U and the tail CK were found together."]
}

type RefusedMove = swap | winning_swap | undo | start_over | hint | play_again | mark | clear_marks

test "no move in a tab that's behind changes the saved game, and the tab catches up" {
  set_time_limit(2m)
  move = RefusedMove.all[each(0..RefusedMove.all.size)]
  ahead = open_tab("/", browser: "other")
  swap(ahead, "tail B", "tail WN")
  ahead.click("Hint")
  newest = saved_text(ahead)

  behind = open_tab("/")
  swap(behind, "head CL", "head D")
  swap(behind, "middle O", "middle A")
  if move == :play_again { swap(behind, "tail B", "tail CK") }
  write_save(behind, newest, is_heard: false)
  match move {
    :swap => swap(behind, "head CR", "head D")
    :winning_swap => swap(behind, "tail B", "tail CK")
    :undo => behind.click("Undo")
    :start_over => behind.click("Start over")
    :hint => behind.click("Hint")
    :play_again => behind.click("Play again")
    :mark => on_worksheet(behind, ["Circle CRAB"])
    :clear_marks => on_worksheet(behind, ["Clear marks"])
  }

  expect saved_text(behind) == newest
  expect words(behind) == ["CLUWN", "CROCK", "DAB"] and notes_on(behind) == notes_on(ahead)

  // Now that it has caught up, its moves count again.
  behind.click("Undo")
  expect words(behind) == ["CLUB", "CROCK", "DAWN"]
}

test "a step in a tab that's behind is refused, and gives nothing away" {
  ahead = open_tab("/", browser: "other")
  on_worksheet(ahead, ["Cross out DUCK", "Cross out DOCK"])
  newest = saved_text(ahead)
  behind = open_worksheet("/")
  behind.click("Cross out DUCK")
  write_save(behind, newest, is_heard: false)
  expect explain(behind, 1) == [""] and crossed(behind) == "DOCK DUCK"
  expect saved_text(behind) == newest
  expect explain(behind, 1) == ["Cleared the cross on DUCK. That mark was a mistake."]
}
