import test_tabs { css, open_tab }

test "a listing's phrases are sorted by who covers them, and then by score" with test_tabs {
  tab = open_tab("/?app=3")
  expect tab.texts(css(".shelf-covered li"))
    == ["meal planner 85", "weekly dinner recipes 40", "larder 20"]
  expect tab.texts(css(".shelf-open li"))
    == ["grocery list 90", "recettes faciles 55", "meal prep 50"]
  expect tab.texts(css(".shelf-open mark")) == ["list", "recettes", "faciles", "prep"]
  expect tab.texts(css(".shelf-elsewhere li")) == ["liste de courses 80"]
}
