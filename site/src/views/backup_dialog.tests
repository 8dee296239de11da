import json
import test_tabs { css, open_tab }
import ../rules/apps { App, Market }
import ../rules/fixtures { book_of, listing, phrase }
import ./steps { figures, open_app, restore, rows, store_text }

with test_tabs

test "a backup brings back the book after it has been emptied" {
  tab = open_tab("/?app=3")
  tab.click("Use these keywords")
  tab.click("Keyword Book")
  before = rows(tab)
  tab.click("Backups")
  tab.click("Download a backup")
  tab.click("Start an empty book")
  tab.click("Replace the book")
  expect tab.count(css("tbody a")) == 0

  tab.add_file("book.json", "application/json", tab.downloads()[0].body)
  tab.click("Backups")
  tab.drop_files(css(".drop-zone"), ["book.json"])
  tab.click("Replace the book")
  expect rows(tab) == before
}

test "a file that isn't a backup changes nothing" {
  tab = open_tab("/")
  tab.add_file("other.json", "application/json", `{"name": "other"}`.bytes)
  tab.click("Backups")
  tab.drop_files(css(".drop-zone"), ["other.json"])
  expect tab.has_text(css("dialog .alert"), "Nothing was changed.") and rows(tab).size == 3
}

test "the examples can be cleared at a press, until someone's work is among them" {
  tab = open_tab("/")
  tab.click("Clear the examples")
  expect tab.count(css("tbody a")) == 0
  tab.click("Undo")
  expect tab.is_visible("Clear the examples")
  tab.click(css("tbody a", text: "Larder"))
  tab.click("Use these keywords")
  tab.back()
  expect not tab.is_visible("Clear the examples")
}

test "a saved book that can't be read can still be downloaded" {
  tab = open_tab("/")
  store_text(tab, "damaged")
  tab.reload()
  tab.click("download what was saved")
  expect tab.downloads()[0].text() == "damaged"
}

test "a backup that's chosen with the button is asked about, and can be chosen again" {
  tab = open_tab("/")
  tab.add_file("book.json", "application/json", `{"clients": []}`.bytes)
  tab.click("Backups")
  tab.type(css("input[type=file]"), "book.json")
  tab.click("Cancel")
  expect tab.count(css("tbody a")) == 3
  tab.type(css("input[type=file]"), "book.json")
  tab.click("Replace the book")
  expect tab.count(css("tbody a")) == 0
}

test "a search that a book has twice counts once, whether it's restored or already saved" {
  app = App {
    id: 1,
    name: "Drift",
    markets: [Market { id: 1, name: "US" }, Market { id: 2, name: "UK" }],
    listings: [listing(1, "Drift", "", [1, 2], subtitle: "Rain Sounds")],
    phrases: [phrase("rain sounds", 50, [1]), phrase("Rain Sounds", 70, [1, 2])],
  }

  is_restored = each(true, false)
  tab = if is_restored { open_tab("/") } else { open_app(app) }
  if is_restored { restore(tab, json.encode(book_of(app))) }

  tab.visit("/?app=1&section=phrases")
  expect figures(tab).contains("140 of 140")
  expect rows(tab) == ["rain sounds | 70 | Full | Covered by Language 1 | Covered by Language 1"]
}
