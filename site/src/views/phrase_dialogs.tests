import json
import test_tabs { css, open_tab }
import ../example { example_book }
import ./steps { figures, rows }

with test_tabs

const larder = "/?app=3&section=phrases"

test "a list of phrases is added once every line can be read" {
  tab = open_tab(larder)
  tab.click("Add phrases")
  tab.type("One phrase on each line", "smart kitchen, 200\npantry, lots")
  expect tab.is_disabled("Add 1 phrase") and tab.has_text(css("dialog .alert"), "Line 2")
  tab.type("One phrase on each line", "smart kitchen, 200\npantry")
  tab.type("Score for lines that have none", "5")
  tab.click("Remove: France")
  tab.click("Add 2 phrases")
  expect rows(tab).first() == "smart kitchen | 200 | Full | Covered by English (Canada) | –"
  expect rows(tab).last() == "pantry | 5 | None | Open needs pantry | –"
  expect figures(tab) == "66% | 595 of 900 | 61"
}

test "an edited phrase can't be blank, a double, or badly scored" {
  tab = open_tab(larder)
  tab.click("Edit grocery list")
  tab.type("Words", each("?", "Meal  Prep"))
  expect tab.is_disabled("Save")
  tab.type("Words", "grocery shopping")
  tab.type("Value score", each("", "0", "7.5"))
  expect tab.is_disabled("Save")
  tab.type("Value score", "99")
  tab.click("Save")
  expect rows(tab).size == 8
  expect rows(tab)[0] == "grocery shopping | 99 | Full | Covered by English (Canada) | –"
}

test "a deleted phrase no longer counts" {
  tab = open_tab(larder)
  tab.click("Edit meal prep")
  tab.click("Delete")
  expect rows(tab).size == 7 and figures(tab).starts_with("66% | 395 of 595")
}

test "twin phrases in an older book are edited and deleted as one" {
  tab = open_tab(larder)
  older = json.encode(example_book()).replace("meal prep", "gro\u{ad}cery list")
  tab.store(:unsent, "keyword-book", older)
  expect figures(tab).contains("395 of 685")
  tab.click("Edit grocery list")
  tab.type("Value score", "99")
  tab.click("Save")
  expect figures(tab).contains("395 of 703")
  tab.click("Edit grocery list")
  tab.click("Delete")
  tab.reload()
  expect figures(tab).contains("395 of 505")
}

test "a phrase that's reworded into one that another tab has just saved counts once" {
  tab = open_tab(larder)
  tab.click("Edit grocery list")
  tab.type("Words", "Soup")
  newer = json.encode(example_book()).replace("meal prep", "soup")
  tab.store(:unsent, "keyword-book", newer, is_heard: false)
  tab.click("Save")
  expect rows(tab).size == 7 and figures(tab).contains("395 of 685")
}
