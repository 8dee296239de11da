import json
import test_tabs { BrowserTab, css, open_tab }
import ../example { example_book }
import ./steps { figures, rows, store_text }

with test_tabs

const larder = "/?app=3&section=phrases"

test "a list of phrases is added once every line can be read" {
  tab = open_tab(larder)
  tab.click("Add phrases")
  tab.type("One phrase on each line", "smart kitchen, 200\npantry, lots")
  expect tab.is_disabled("Add 1 phrase") and tab.has_text(css("dialog .alert"), "Line 2")
  tab.type("One phrase on each line", "smart kitchen, 200\npantry")
  tab.type("Score for lines that have none", "5")
  tab.click("Remove: France")
  tab.click("Add 2 phrases")
  expect rows(tab).first() == "smart kitchen | 200 | Full | Covered by English (Canada) | –"
  expect rows(tab).last() == "pantry | 5 | None | Open needs pantry | –"
  expect figures(tab) == "66% | 595 of 900 | 61"
}

test "a colon starts no score, though a semicolon does" {
  tab = open_tab("/?app=2&section=phrases")
  before = rows(tab)
  tab.click("Add phrases")
  tab.type("One phrase on each line", "focus: 80\nfocus; 80\nwork：5")
  tab.click("Add 3 phrases")
  expect rows(tab).filter(row => not before.has(row)) == [
    "focus | 80 | Full | Covered by English (US) | Covered by English (US)",
    "focus: 80 | 50 | None | Open needs 80 | Open needs 80",
    "work：5 | 50 | None | Open needs 5 | Open needs 5",
  ]
  expect figures(tab).contains("| 875 of 1,250 |")
}

test "an edited phrase can't be blank, a double, or badly scored" {
  tab = open_tab(larder)
  tab.click("Edit grocery list")
  tab.type("Words", each("?", "Meal  Prep"))
  expect tab.is_disabled("Save")
  tab.type("Words", "grocery shopping")
  tab.type("Value score", each("", "0", "7.5"))
  expect tab.is_disabled("Save")
  tab.type("Value score", "99")
  tab.click("Save")
  expect rows(tab).size == 8
  expect rows(tab)[0] == "grocery shopping | 99 | Full | Covered by English (Canada) | –"
}

test "saving a phrase as it was closes its form" {
  tab = open_tab(larder)
  tab.click("Edit meal prep")
  tab.click("Save")
  expect tab.count(css("dialog")) == 0 and tab.is_disabled("Undo")
}

test "a deleted phrase no longer counts" {
  tab = open_tab(larder)
  tab.click("Edit meal prep")
  tab.click("Delete")
  expect rows(tab).size == 7 and figures(tab).starts_with("66% | 395 of 595")
  expect tab.has_text(css(".toast"), "Deleted “meal prep”") and tab.count(css("dialog")) == 0
}

test "twin phrases in an older book are edited and deleted as one" {
  tab = open_tab(larder)
  older = json.encode(example_book()).replace("meal prep", "gro\u{ad}cery list")
  store_text(tab, older)
  expect figures(tab).contains("395 of 685")
  tab.click("Edit grocery list")
  tab.type("Value score", "99")
  tab.click("Save")
  expect figures(tab).contains("395 of 703")
  tab.click("Edit grocery list")
  tab.click("Delete")
  tab.reload()
  expect figures(tab).contains("395 of 505")
}

test "a phrase that's reworded into one that another tab has just saved counts once" {
  tab = open_tab(larder)
  tab.click("Edit grocery list")
  tab.type("Words", "Soup")
  newer = json.encode(example_book()).replace("meal prep", "soup")
  store_text(tab, newer, is_heard: false)
  tab.click("Save")
  expect rows(tab).size == 7 and figures(tab).contains("395 of 685")
}

const drift = "/?app=1&section=phrases"
const gone = "“brown noise” has been changed or deleted since you opened it."

// Two tabs that have both opened "brown noise".
fn both_editing() -> (BrowserTab, BrowserTab) {
  (first, other) = (open_tab(drift), open_tab(drift))
  first.click("Edit brown noise")
  other.click("Edit brown noise")
  (first, other)
}

fn noises(tab: BrowserTab) -> List<Text> {
  rows(tab)
    .map(row => row.split_text(" | ").list()[..2].join(" "))
    .filter(row => row.lower_ascii().contains("n noise") or row.contains("pink"))
}

test "a form whose phrase another tab has reworded or deleted says so, and can only be closed" {
  (first, other) = both_editing()
  is_reworded = each(true, false)
  other.type("Words", "pink noise")
  other.click(if is_reworded { "Save" } else { "Delete" })

  expect first.texts(css("dialog .alert")) == [gone]
  expect first.texts(css("dialog button")) == ["Close"] and first.count(css("dialog input")) == 0
  first.click("Close")
  expect first.count(css("dialog")) == 0
  expect noises(first)
    == if is_reworded { ["pink noise 70", "fan noise 40"] } else { ["fan noise 40"] }
  expect figures(first).contains(if is_reworded { "of 1,920" } else { "of 1,780" })
}

test "a form takes in another tab's new capitals, and saves the same phrase" {
  (first, other) = both_editing()
  other.type("Words", "Brown Noise")
  other.click("Save")
  expect first.value("Words") == "Brown Noise"
  first.type("Value score", "75")
  first.click("Save")
  expect noises(first) == ["Brown Noise 75", "fan noise 40"] and figures(first).contains("of 1,930")
}

test "a phrase that's reworded just as its form is sent is neither saved nor deleted" {
  tab = open_tab(drift)
  tab.click("Edit brown noise")
  tab.type("Value score", "75")
  newer = json.encode(example_book()).replace("brown noise", "pink noise")
  store_text(tab, newer, is_heard: false)
  tab.click(each("Save", "Delete"))
  expect tab.texts(css("dialog .alert")) == [gone] and tab.count(css(".toast")) == 0
  tab.click("Close")
  expect noises(tab) == ["pink noise 70", "fan noise 40"] and tab.is_disabled("Undo")
}
