// What the page tests share.
import test_tabs { BrowserTab, css }

// The table's rows, each with its cells joined by bars.
pub fn rows(tab: BrowserTab) -> List<Text> {
  List.filled_by(
    tab.count(css("tbody tr")),
    i => tab.texts(css("tbody tr:nth-child({i + 1}) > *")).join(" | "),
  )
}
