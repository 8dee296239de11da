import test_tabs { css, open_tab }
import ./steps { rows }

with test_tabs

test "a backup brings back the book after it has been emptied" {
  tab = open_tab("/?app=3")
  tab.click("Use these keywords")
  tab.click("Keyword Book")
  before = rows(tab)
  tab.click("Backups")
  tab.click("Download a backup")
  tab.click("Start an empty book")
  tab.click("Replace the book")
  expect tab.count(css("tbody a")) == 0

  tab.add_file("book.json", "application/json", tab.downloads()[0].body)
  tab.click("Backups")
  tab.drop_files(css(".drop-zone"), ["book.json"])
  tab.click("Replace the book")
  expect rows(tab) == before
}

test "a file that isn't a backup changes nothing" {
  tab = open_tab("/")
  tab.add_file("other.json", "application/json", `{"name": "other"}`.bytes)
  tab.click("Backups")
  tab.drop_files(css(".drop-zone"), ["other.json"])
  expect tab.has_text(css("dialog .alert"), "Nothing was changed.") and rows(tab).size == 3
}

test "the examples can be cleared at a press, until someone's work is among them" {
  tab = open_tab("/")
  tab.click("Clear the examples")
  expect tab.count(css("tbody a")) == 0
  tab.click("Undo")
  expect tab.is_visible("Clear the examples")
  tab.click(css("tbody a", text: "Larder"))
  tab.click("Use these keywords")
  tab.back()
  expect not tab.is_visible("Clear the examples")
}

test "a saved book that can't be read can still be downloaded" {
  tab = open_tab("/")
  tab.store(:unsent, "keyword-book", "damaged")
  tab.reload()
  tab.click("download what was saved")
  expect tab.downloads()[0].text() == "damaged"
}

test "a backup that's chosen with the button is asked about, and can be chosen again" {
  tab = open_tab("/")
  tab.add_file("book.json", "application/json", `{"clients": []}`.bytes)
  tab.click("Backups")
  tab.type(css("input[type=file]"), "book.json")
  tab.click("Cancel")
  expect tab.count(css("tbody a")) == 3
  tab.type(css("input[type=file]"), "book.json")
  tab.click("Replace the book")
  expect tab.count(css("tbody a")) == 0
}
