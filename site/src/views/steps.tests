// What the page tests share.
import json
import test_tabs { BrowserTab, css, open_tab }
import ../rules/apps { App }
import ../rules/book { Book }
import ../rules/fixtures { book_of }

// It's written out again here, since a book that's already saved has to be found under this key.
const storage_key = "keyword-book"

// The page takes this as another tab's save. If it isn't heard, the page finds it as it next saves.
pub fn store_text(tab: BrowserTab, text: Str, is_heard: Bool = true) {
  tab.store(:unsent, storage_key, text, is_heard)
}

pub fn store_book(tab: BrowserTab, book: Book, is_heard: Bool = true) {
  store_text(tab, json.encode(book), is_heard)
}

pub fn stored_text(tab: BrowserTab) -> Text {
  tab.stored(:unsent, storage_key) else panic("a book was stored")
}

pub fn stored_book(tab: BrowserTab) -> Book { json.decode<Book>(stored_text(tab)) }

// Opens the page on this app, in a browser where it's already saved.
pub fn open_app(app: App, banned: Str = "") -> BrowserTab {
  open_book(book_of(app, banned), "/?app={app.id}")
}

pub fn open_book(book: Book, address: Str) -> BrowserTab {
  tab = open_tab(address)
  store_book(tab, book)
  tab.reload()
  tab
}

// The table's rows, each with the cells that have text joined by bars.
pub fn rows(tab: BrowserTab) -> List<Text> {
  lines = List.filled_by(tab.count(css("tbody tr")) + 1, i => {
    cells = tab.texts(css("tbody tr:nth-child({i + 1}) > *"))
    cells.filter(cell => not cell.is_empty()).join(" | ")
  })

  // A table that isn't paged starts with an empty spacer.
  lines.filter(line => not line.is_empty())
}

// An app's share of value covered, its points and its wasted characters.
pub fn figures(tab: BrowserTab) -> Text { tab.texts(css(".figures dd")).join(" | ") }

// The words that are drawn in the strips, out of those that a selector picks.
pub fn words_drawn(tab: BrowserTab, selector: Str) -> Text {
  tab.texts(css(selector)).map(letters => letters.replace(" ", "")).join(",")
}

pub fn keywords(tab: BrowserTab) -> Text { words_drawn(tab, ".field-keywords .word") }

pub fn statuses(tab: BrowserTab) -> List<Text> { tab.texts(css(".live-status")) }

// Opens a dialog on the listing that's shown, and saves these three fields.
pub fn save_fields(tab: BrowserTab, opener: Str, title: Str, subtitle: Str, keywords: Str) {
  tab.click(opener)
  tab.type("Title", title)
  tab.type("Subtitle", subtitle)
  tab.type("Keywords", keywords)
  tab.click("Save")
}

pub fn restore(tab: BrowserTab, backup: [u8]) {
  tab.add_file("book.json", "application/json", backup)
  tab.click("Backups")
  tab.type(css("input[type=file]"), "book.json")
  tab.click("Replace the book")
}

// Enters the text in Banned words, which has to be open.
pub fn ban(tab: BrowserTab, text: Str) {
  tab.type("Words to ban", text)
  tab.press("enter")
}

pub fn listed_bans(tab: BrowserTab) -> List<Text> {
  tab.texts(css(".bans .chip")).map(chip => chip.replace(" ×", ""))
}

pub fn set_limit(tab: BrowserTab, label: Str, limit: Int) {
  tab.click("App settings")
  tab.type(label, "{limit}")
  tab.click("Save")
}

pub fn open_changes(app: App, banned: Str = "") -> BrowserTab {
  tab = open_app(app, banned)
  tab.click("Changes")
  tab
}

// The texts of all that a selector picks, as they're drawn from left to right. They have to be on
// one line.
pub fn from_the_left(tab: BrowserTab, selector: Str) -> List<Text> {
  (texts, areas) = (tab.texts(css(selector)), tab.bounding_boxes(css(selector)))
  expect areas.all(area => (area.y - areas[0].y).abs() < area.height / 2.0)
  List.filled_by(texts.size, at => at).sorted_by(at => areas[at].x).map(at => texts[at])
}
