// What the page tests share.
import test_tabs { BrowserTab, css }

// The table's rows, each with its cells joined by bars.
pub fn rows(tab: BrowserTab) -> List<Text> {
  List.filled_by(
    tab.count(css("tbody tr")),
    i => tab.texts(css("tbody tr:nth-child({i + 1}) > *")).join(" | "),
  )
}

// An app's share of value covered, its points and its wasted characters.
pub fn figures(tab: BrowserTab) -> Text { tab.texts(css(".figures dd")).join(" | ") }

// The words that are drawn in the strips, out of those that a selector picks.
pub fn words_drawn(tab: BrowserTab, selector: Str) -> Text {
  tab.texts(css(selector)).map(letters => letters.replace(" ", "")).join(",")
}

pub fn keywords(tab: BrowserTab) -> Text { words_drawn(tab, ".field-keywords .word") }
