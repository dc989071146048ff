import test_tabs { BrowserTab, css, open_tab }
import ./helpers { circled, crossed, on_worksheet, open_with_save, saved_text, words, write_save }
import ./reader { notes_on }

with test_tabs

// A win in the first collection, with one hint, as the first version of the page saved it.
const saved_win = `{"entries":[{"collection":{"wing":"cabinet","number":1},"progress":{"swaps":[`
  + `{"role":"head","from":0,"to":2},{"role":"middle","from":1,"to":2},`
  + `{"role":"tail","from":0,"to":1}],"hints":[1]}}],"restored":[{"wing":"cabinet","number":1}],`
  + `"creatures":[{"mount":{"head":"d","middle":"u","tail":"ck"},`
  + `"skull":"horned","frame":"shelled","tail":"plume"}]}`

test "a game that the first version saved opens as it was left" {
  tab = open_with_save(saved_win)
  expect words(tab) == ["DUCK", "CRAB", "CLOWN"] and tab.texts(css("nav b")) == ["1 restored"]
  expect tab.texts(css(".telegram p")) == ["The middle U and the tail CK were found together."]
  tab.click("Menagerie")
  expect tab.texts(css("dialog small")) == ["Duckoceratops edulis"]
}

// Two swaps and a hint in Gallery 161, as they were saved before its puzzle was replaced.
const saved_in_old_puzzle = `{"entries":[{"collection":{"wing":"gallery","number":161},"progress":`
  + `{"swaps":[{"role":"middle","from":2,"to":0},{"role":"tail","from":2,"to":3}],"hints":[0]}}],`
  + `"restored":[],"creatures":[]}`

test "a room whose puzzle was replaced opens at its new start, and is then saved like any other" {
  tab = open_with_save(saved_in_old_puzzle)
  expect tab.address() == "/?wing=gallery&number=161"
  expect words(tab) == ["HILL", "BUN", "LAP", "PAIL"]
  expect tab.count(css(".telegram")) == 0 and tab.is_disabled("Undo")

  helpers.swap(tab, "head H", "head P")
  tab.reload()
  expect words(tab) == ["PILL", "BUN", "LAP", "HAIL"] and tab.count(css(".telegram")) == 0
  tab.click("Undo")
  expect words(tab) == ["HILL", "BUN", "LAP", "PAIL"] and tab.is_disabled("Undo")
}

// A win in Vaults 247, as it was saved before its puzzle was replaced.
const won_in_old_puzzle = `{"entries":[{"collection":{"wing":"vaults","number":247},"progress":`
  + `{"swaps":[{"role":"middle","from":0,"to":1},{"role":"tail","from":0,"to":1},`
  + `{"role":"middle","from":1,"to":3},{"role":"tail","from":1,"to":3},`
  + `{"role":"middle","from":2,"to":3}],"hints":[]}}],"restored":[{"wing":"vaults","number":247}],`
  + `"creatures":[{"mount":{"head":"je","middle":"ll","tail":"y"},`
  + `"skull":"beaked","frame":"shelled","tail":"spiked"},`
  + `{"mount":{"head":"bu","middle":"ck","tail":"et"},`
  + `"skull":"horned","frame":"runner","tail":"spade"},`
  + `{"mount":{"head":"ca","middle":"st","tail":"le"},`
  + `"skull":"antlered","frame":"sailed","tail":"fluke"},`
  + `{"mount":{"head":"po","middle":"tt","tail":"er"},`
  + `"skull":"lofty","frame":"plated","tail":"curl"}]}`

fn menagerie_of(tab: BrowserTab) -> List<Text> {
  tab.click("Menagerie")
  residents = tab.texts(css("dialog strong"))
  tab.press("escape")
  residents
}

test "a win in a puzzle that was replaced keeps its seal and its creatures, and is counted once" {
  set_time_limit(2m)
  tab = open_with_save(won_in_old_puzzle, address: "/?wing=vaults&number=247")
  expect words(tab) == ["GANNET", "BOBBLE", "RANGER", "BANDIT"] and tab.is_disabled("Undo")
  expect tab.count(css(".seal")) == 1 and tab.count(css(".report")) == 0
  expect tab.texts(css("nav [aria-current] b")) == ["1 restored"]
  old_words: List<Text> = ["POTTER", "CASTLE", "BUCKET", "JELLY"]
  expect menagerie_of(tab) == old_words

  reader.solve(tab)
  tab.reload()
  expect tab.count(css(".seal")) == 1 and tab.count(css(".report")) == 1
  expect tab.texts(css("nav [aria-current] b")) == ["1 restored"]
  expect menagerie_of(tab) == ["BANGLE", "RABBIT", "BONNET", "GANDER"] + old_words
}

test "a swap doesn't erase a win that another tab saved at the same moment" {
  tab = open_tab("/?wing=gallery&number=1")
  write_save(tab, saved_win, is_heard: false)
  expect tab.count(css("nav b")) == 0
  helpers.swap(tab, "head H", "head M")
  tab.reload()
  expect words(tab) == ["MOG", "HALL", "PIP", "GUM"] and tab.texts(css("nav b")) == ["1 restored"]
  tab.visit("/?wing=cabinet&number=1")
  expect words(tab) == ["DUCK", "CRAB", "CLOWN"]
}

test "a hint in a tab that missed a save doesn't erase that game" {
  tab = open_tab("/")
  write_save(tab, saved_win, is_heard: false)
  tab.click("Hint")
  tab.reload()
  expect words(tab) == ["DUCK", "CRAB", "CLOWN"]
  expect tab.texts(css(".telegram p")) == ["The middle U and the tail CK were found together."]
}

type RefusedMove = swap | winning_swap | undo | start_over | hint | play_again | mark | clear_marks

test "no move in a tab that's behind changes the saved game, and the tab catches up" {
  set_time_limit(2m)
  move = RefusedMove.all[each(0..RefusedMove.all.size)]
  ahead = open_tab("/", browser: "other")
  helpers.swap(ahead, "tail B", "tail WN")
  ahead.click("Hint")
  newest = saved_text(ahead)

  behind = open_tab("/")
  helpers.swap(behind, "head CL", "head D")
  helpers.swap(behind, "middle O", "middle A")
  if move == :play_again { helpers.swap(behind, "tail B", "tail CK") }
  write_save(behind, newest, is_heard: false)
  match move {
    :swap => helpers.swap(behind, "head CR", "head D")
    :winning_swap => helpers.swap(behind, "tail B", "tail CK")
    :undo => behind.click("Undo")
    :start_over => behind.click("Start over")
    :hint => behind.click("Hint")
    :play_again => behind.click("Play again")
    :mark => on_worksheet(behind, ["Circle CRAB"])
    :clear_marks => on_worksheet(behind, ["Clear marks"])
  }

  expect saved_text(behind) == newest
  expect words(behind) == ["CLUWN", "CROCK", "DAB"] and notes_on(behind) == notes_on(ahead)

  // Now that it has caught up, its moves count again.
  behind.click("Undo")
  expect words(behind) == ["CLUB", "CROCK", "DAWN"]
}

// One swap and one hint in the first collection, as they were saved before there were marks.
const saved_unmarked = `{"entries":[{"collection":{"wing":"cabinet","number":1},"progress":`
  + `{"swaps":[{"role":"middle","from":1,"to":2}],"hints":[0]}}],"restored":[],"creatures":[]}`

test "an older save opens unmarked, and a tab that missed a mark is refused its own" {
  tab = open_with_save(saved_unmarked)
  expect words(tab) == ["CLUB", "CRACK", "DOWN"] and tab.count(css(".telegram")) == 1
  tab.click("Catalog")
  expect crossed(tab) == "" and circled(tab) == ""
  tab.click("Cross out DOCK")
  newest = saved_text(tab)

  behind = open_with_save(saved_unmarked, browser: "other")
  write_save(behind, newest, is_heard: false)
  behind.click("Catalog")
  expect crossed(behind) == ""
  behind.click("Circle CRAB")
  expect crossed(behind) == "DOCK" and circled(behind) == ""
  expect saved_text(behind) == newest
}

test "saved marks that couldn't have been made are ignored, and the rest of the save is used" {
  marks = `"marks":{"crossed":["","hippopotamus","dock"],"circled":["club","crab","clawn"]},"hints"`
  tab = open_with_save(saved_unmarked.replace(`"hints"`, marks))
  expect words(tab) == ["CLUB", "CRACK", "DOWN"] and tab.count(css("[role=alert]")) == 0
  tab.click("Catalog")
  expect crossed(tab) == "DOCK" and circled(tab) == "CLUB"

  // The circle that was ignored doesn't come to life once nothing dims it.
  tab.click("Circle CLUB")
  expect crossed(tab) == "DOCK" and circled(tab) == ""
}

test "a tab whose saves have failed isn't taken to be behind, and saves it all when there's room" {
  tab = open_tab("/")
  helpers.swap(tab, "head CL", "head D")
  tab.set_storage_full(true)
  tab.click("Hint")
  helpers.swap(tab, "middle O", "middle A")
  tab.set_storage_full(false)
  helpers.swap(tab, "tail B", "tail CK")
  tab.reload()
  expect words(tab) == ["DUCK", "CRAB", "CLOWN"] and tab.count(css(".telegram")) == 1
}
