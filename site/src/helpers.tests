// What the page's tests share: ways to open it, to play, and to read what it shows.
import test_tabs { BrowserTab, css, open_blank_tab, open_tab }

const save_key = "the-wrong-head"

pub fn open_with_save(text: Str, address: Str = "/", browser: Str = "tab") -> BrowserTab {
  tab = open_blank_tab(browser: browser)
  write_save(tab, text)
  tab.visit(address)
  tab
}

pub fn open_touch_screen(width: Int, height: Int, address: Str = "/") -> BrowserTab {
  tab = open_blank_tab()
  tab.add_touch_screen()
  tab.resize(width, height)
  tab.visit(address)
  tab
}

pub fn open_worksheet(address: Str) -> BrowserTab {
  tab = open_tab(address)
  tab.click("Catalog")
  tab
}

pub fn saved_text(tab: BrowserTab) -> Text {
  tab.stored(:local, save_key) else panic("nothing has been saved")
}

// Writes the save as another tab would. A tab that doesn't hear of it is then behind.
pub fn write_save(tab: BrowserTab, text: Str, is_heard: Bool = true) {
  tab.store(:local, save_key, text, is_heard: is_heard)
}

pub fn swap(tab: BrowserTab, first: Str, second: Str) {
  tab.click(first)
  tab.click(second)
}

// The first collection starts as CLUB, CROCK and DAWN, and ends as DUCK, CRAB and CLOWN.
pub fn solve_first_collection(tab: BrowserTab) {
  swap(tab, "head CL", "head D")
  swap(tab, "middle O", "middle A")
  swap(tab, "tail B", "tail CK")
}

pub fn words(tab: BrowserTab) -> List<Text> { tab.texts(css(".exhibit .placard strong")) }

pub fn advice(tab: BrowserTab) -> Text { tab.texts(css(".advice")).join("") }

pub fn verdicts(tab: BrowserTab) -> List<Text> {
  List.filled_by(tab.count(css(".notes .note")), i => {
    tab.attribute(css(".notes .note:nth-child({i + 1}) .verdict"), "aria-label") else ""
  })
}

// The pair that each telegram joins, from the top.
pub fn telegrams(tab: BrowserTab) -> List<Text> {
  tab.texts(css(".telegram p"))
    .map(it => it.replace("The ", "").replace(" were found together.", ""))
}

// The open worksheet's words that a screen reader is told are in one of these states.
pub fn words_that_are(tab: BrowserTab, states: [Str]) -> Text {
  (listed, told) = (tab.texts(css("dialog .word strong")), tab.texts(css("dialog .word .state")))
  List
    .filled_by(listed.size, i => i)
    .filter(i => states.has(told[i]))
    .map(i => copy listed[i])
    .join(" ")
}

pub fn crossed(tab: BrowserTab) -> Text {
  words_that_are(tab, ["crossed out", "crossed out and dimmed"])
}

pub fn circled(tab: BrowserTab) -> Text { words_that_are(tab, ["circled"]) }

pub fn counts_left(tab: BrowserTab) -> List<Text> { tab.texts(css("dialog .heads header")) }

// Opens the worksheet, presses these buttons in turn, and closes it.
pub fn on_worksheet(tab: BrowserTab, buttons: [Str]) {
  tab.click("Catalog")
  for button in buttons { tab.click(button) }
  tab.click("Close")
}

// What the open worksheet shows and announces of the latest step.
pub fn reason(tab: BrowserTab) -> Text { tab.texts(css("dialog [role=status] p")).join("") }

// Takes this many steps, and returns the reason for each.
pub fn explain(tab: BrowserTab, count: Int) -> List<Text> {
  List.filled_by(count, _ => {
    tab.click("Explain a step")
    reason(tab)
  })
}
