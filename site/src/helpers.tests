import test_tabs { BrowserTab, css }

pub fn swap(tab: BrowserTab, first: Str, second: Str) {
  tab.click(first)
  tab.click(second)
}

// The first collection starts as CLUB, CROCK and DAWN, and ends as DUCK, CRAB and CLOWN.
pub fn solve_first_collection(tab: BrowserTab) {
  swap(tab, "head CL", "head D")
  swap(tab, "middle O", "middle A")
  swap(tab, "tail B", "tail CK")
}

pub fn words(tab: BrowserTab) -> List<Text> { tab.texts(css(".exhibit .placard strong")) }

pub fn advice(tab: BrowserTab) -> Text { tab.texts(css(".advice")).join("") }

pub fn verdicts(tab: BrowserTab) -> List<Text> {
  List.filled_by(tab.count(css(".notes .note")), i => {
    tab.attribute(css(".notes .note:nth-child({i + 1}) .verdict"), "aria-label") else ""
  })
}
