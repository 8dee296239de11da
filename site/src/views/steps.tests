// What the page tests share.
import json
import test_tabs { BrowserTab, css, open_tab }
import ../rules/apps { App }
import ../rules/book { Book }
import ../rules/fixtures { book_of }

// Opens the page on this app, in a browser where it's already saved.
pub fn open_app(app: App, banned: Str = "") -> BrowserTab {
  open_book(book_of(app, banned), "/?app={app.id}")
}

pub fn open_book(book: Book, address: Str) -> BrowserTab {
  tab = open_tab(address)
  tab.store(:unsent, "keyword-book", json.encode(book))
  tab.reload()
  tab
}

// The table's rows, each with the cells that have text joined by bars.
pub fn rows(tab: BrowserTab) -> List<Text> {
  lines = List.filled_by(tab.count(css("tbody tr")) + 1, i => {
    cells = tab.texts(css("tbody tr:nth-child({i + 1}) > *"))
    cells.filter(cell => not cell.is_empty()).join(" | ")
  })

  // A table that isn't paged starts with an empty spacer.
  lines.filter(line => not line.is_empty())
}

// An app's share of value covered, its points and its wasted characters.
pub fn figures(tab: BrowserTab) -> Text { tab.texts(css(".figures dd")).join(" | ") }

// The words that are drawn in the strips, out of those that a selector picks.
pub fn words_drawn(tab: BrowserTab, selector: Str) -> Text {
  tab.texts(css(selector)).map(letters => letters.replace(" ", "")).join(",")
}

pub fn keywords(tab: BrowserTab) -> Text { words_drawn(tab, ".field-keywords .word") }

pub fn statuses(tab: BrowserTab) -> List<Text> { tab.texts(css(".live-status")) }

// Opens a dialog on the listing that's shown, and saves these three fields.
pub fn save_fields(tab: BrowserTab, opener: Str, title: Str, subtitle: Str, keywords: Str) {
  tab.click(opener)
  tab.type("Title", title)
  tab.type("Subtitle", subtitle)
  tab.type("Keywords", keywords)
  tab.click("Save")
}

pub fn open_changes(app: App, banned: Str = "") -> BrowserTab {
  tab = open_app(app, banned)
  tab.click("Changes")
  tab
}

// The texts of all that a selector picks, as they're drawn from left to right. They have to be on
// one line.
pub fn from_the_left(tab: BrowserTab, selector: Str) -> List<Text> {
  (texts, areas) = (tab.texts(css(selector)), tab.bounding_boxes(css(selector)))
  expect areas.all(area => (area.y - areas[0].y).abs() < area.height / 2.0)
  List.filled_by(texts.size, at => at).sorted_by(at => areas[at].x).map(at => texts[at])
}
