// Steps and questions that the page tests share.
import test_tabs { BrowserTab, css, open_tab, wait }

pub fn open_page() -> BrowserTab {
  tab = open_tab("/")
  wait(1s)
  tab
}

pub fn write(tab: BrowserTab, text: Str) {
  tab.type("Definitions", "")
  tab.paste("Definitions", text)
  wait(1s)
}

pub fn open_with(text: Str) -> BrowserTab {
  tab = open_page()
  write(tab, text)
  tab
}

pub fn click(tab: BrowserTab, target: Str) {
  tab.click(target)
  wait(1s)
}

// Returns what the page says about the object.
pub fn look_up(tab: BrowserTab, typed: Str) -> Text {
  tab.type("Look up an object", typed)
  wait(1s)
  lookup_answer(tab)
}

pub fn lookup_answer(tab: BrowserTab) -> Text { tab.texts(css("#lookup-answer")).join("") }

// Returns what the page says about the two definitions.
pub fn compare(tab: BrowserTab, other: Str) -> Text {
  tab.type("Compare with", other)
  wait(1s)
  comparison_answer(tab)
}

pub fn comparison_answer(tab: BrowserTab) -> Text { tab.texts(css("#comparison p")).join(" ") }

// One column of the table of counts, without the spaces between thousands.
pub fn column(tab: BrowserTab, number: Int) -> List<Text> {
  tab.texts(css(".count-table tbody td:nth-child({number})"))
    .map(it => if it[0].is_digit() { it.replace(" ", "") } else { copy it })
}

// The text that's highlighted in the editor.
pub fn marked(tab: BrowserTab) -> Text {
  tab.texts(css(".editor .is-marked")).join("").replace(" ", "")
}

// What each picture inside an element is of, as a screen reader is told.
pub fn pictures(tab: BrowserTab, inside: Str) -> List<Text> {
  List.filled_by(tab.count(css("{inside} .picture")), i => {
    tab.attribute(css("{inside} li:nth-child({i + 1}) .picture"), "aria-label") else ""
  })
}
