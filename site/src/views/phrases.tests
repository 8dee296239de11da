import test_tabs { open_tab, role, wait }
import ../rules/fixtures { Alphabet, large_book }
import ./steps { figures, open_book, rows }

with test_tabs

test "the table says where each phrase stands in each market" {
  expect rows(open_tab("/?app=3&section=phrases")) == [
    "grocery list | 90 | None | Split between listings | –",
    "meal planner | 85 | Full | Covered by English (Canada) | –",
    "liste de courses | 80 | Full | Covered by French | Covered by French",
    "menu de la semaine | 70 | Full | – | Covered by French",
    "recettes faciles | 55 | None | Open needs faciles | Open needs faciles",
    "meal prep | 50 | None | Open needs prep | Open needs meal, prep",
    "weekly dinner recipes | 40 | Full | Covered by English (Canada) | –",
    "larder | 20 | Full | Covered by English (Canada) | Covered by French",
  ]
}

test "a phrase with a banned word is blocked wherever it isn't covered already" {
  tab = open_tab("/?app=1&section=phrases")
  expect rows(tab).has(
    "free sleep sounds | 35 | Partial | Blocked by the ban on “free” | Covered by English (UK) | – | –"
  )
}

test "the export has a row for each phrase, and a column for each market" {
  tab = open_tab("/?app=3&section=phrases")
  tab.click("Export")
  text = tab.downloads()[0].text()
  lines = text.lines()
  expect lines.size == 9 and lines[0].ends_with("Phrase,Score,Canada,France")
  expect lines[1] == "grocery list,90,Split between listings,Not wanted"
  expect lines[6] == `meal prep,50,Open needs prep,"Open needs meal, prep"`
}

test "the keyboard can find out how to mend a split phrase" {
  tab = open_tab("/?app=3&section=phrases")
  tab.press_in("Edit grocery list", "tab")
  wait(1s)
  expect tab.texts(role(:tooltip)) == ["Listings never combine. Add list to English (Canada)."]
}

test "a large book's phrases are opened, scored and exported in good time, in any alphabet" {
  set_time_limit(120s)

  book = large_book(each(Alphabet.cyrillic, :greek), 175)
  tab = open_book(book, "/?app=1&section=phrases")
  tab.click("Edit {book.clients[0].apps[0].phrases[0].wording.text}")
  tab.type("Value score", "2000")
  tab.click("Save")
  expect figures(tab).contains("1,838,375 of 87,762,500")

  tab.click("Export")
  text = tab.downloads()[0].text()
  expect ["Covered", "Split", "Blocked", "Open"].map(it => text.split_text(it).list().size - 1)
    == [10 * 175, 90 * 175, 300 * 175, 600 * 175]
}
