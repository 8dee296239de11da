import test_tabs { css, open_tab }
import ./steps { figures, keywords, listed_bans, words_drawn }

with test_tabs

test "removing a word previews each phrase and market, and then loses just those" {
  tab = open_tab("/?app=1&listing=2")
  tab.click("sleep in title, earning")
  expect tab.texts(css(".word-card .lost li")) == [
    "sleep sounds United Kingdom, Mexico, Germany −285",
    "baby sleep United Kingdom −50",
    "free sleep sounds United Kingdom −35",
  ]
  expect tab.texts(css(".word-card .total")) == ["Loses 370 points"]
  expect figures(tab).contains("1,470 of 1,920")

  tab.click("Remove word")
  expect words_drawn(tab, ".field-title .word") == "Drift,Sounds"
  expect figures(tab).contains("1,100 of 1,920")
  expect tab.count(css(".word-card")) == 0
}

test "a word that has a copy in the listing can go without loss" {
  tab = open_tab("/?app=3")
  tab.click(each("meal in title, earning", "meal in keywords, repeated"))
  expect tab.texts(css(".word-card .effect")) == ["No phrase is lost in any market."]
}

test "a pinned word isn't waste, and can't be removed until it's unpinned" {
  tab = open_tab("/?app=3")
  tab.click("yummy in keywords, unused")
  tab.click("Pin")
  expect tab.is_disabled("Remove word") and figures(tab) == "56% | 395 of 695 | 69"
  tab.click("Unpin")
  tab.click("Remove word")
  tab.reload()
  expect keywords(tab) == "weekly,dinner,meal,kitchen"
}

test "banning a word marks each copy of it" {
  tab = open_tab("/?app=3")
  tab.click("meal in title, earning")
  tab.click("Ban")
  expect words_drawn(tab, ".word.banned") == "Meal,meal" and tab.is_disabled("Ban")
}

test "a word that's banned on its card goes last among the bans, and is one undo" {
  tab = open_tab("/?app=2")
  tab.click("study in keywords, earning")
  tab.click("Ban")
  tab.click("Banned words")
  expect listed_bans(tab) == ["free", "cure", "best", "study"]
  tab.press("control+z")
  expect listed_bans(tab) == ["free", "cure", "best"]
  tab.press("control+shift+z")
  expect listed_bans(tab) == ["free", "cure", "best", "study"]
}

test "Undo takes back the last 100 changes, and no more" {
  set_time_limit(120s)

  tab = open_tab("/?app=3")
  tab.click("yummy in keywords, unused")
  for press in 0..101 {
    tab.click(if press % 2 == 0 { "Pin" } else { "Unpin" })
  }

  for _ in 0..100 {
    expect tab.is_enabled("Undo")
    tab.click("Undo")
  }

  expect tab.is_disabled("Undo") and tab.is_visible("yummy in keywords, unused, pinned")
}

test "a removal can be undone and redone, by button or by key" {
  tab = open_tab("/?app=3")
  expect tab.is_disabled("Undo")
  tab.click("weekly in keywords, earning")
  tab.click("Remove word")

  // The undo puts another word where this one is, which mustn't inherit its card.
  tab.click("yummy in keywords, unused")
  tab.press("control+z")
  expect keywords(tab) == "weekly,dinner,meal,yummy,kitchen" and tab.count(css(".word-card")) == 0
  tab.click("Redo")
  expect keywords(tab) == "dinner,meal,yummy,kitchen"
}

test "two tabs keep each other's changes, and can't undo them" {
  (first, second) = (open_tab("/?app=3"), open_tab("/?app=3"))
  first.click("kitchen in keywords, unused")
  second.click("yummy in keywords, unused")
  first.click("Remove word")
  second.click("Remove word")
  expect keywords(first) == "weekly,dinner,meal" and keywords(second) == "weekly,dinner,meal"
  expect first.is_disabled("Undo")
}

test "a word's card removes the copy that was pressed" {
  tab = open_tab("/?app=3")
  tab.click("Edit listing")
  tab.type("Subtitle", "Grocery List, Grocery Run")
  tab.click("Save")
  tab.click("grocery in subtitle, repeated")
  tab.click("Remove word")
  tab.click("Copy the subtitle")
  expect tab.copied() == "Grocery List, Run"
}

test "removing a word leaves no space before the comma that followed it" {
  tab = open_tab("/?app=3")
  tab.click("Edit listing")
  tab.type("Subtitle", "Rain Waves, Wind")
  tab.click("Save")
  tab.click("waves in subtitle, unused")
  tab.click("Remove word")
  tab.click("Copy the subtitle")
  expect tab.copied() == "Rain, Wind"
}
