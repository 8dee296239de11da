import test_tabs { css, open_tab }
import ../rules/fixtures { app_of, listing, mexico, phrase, us }
import ./steps { open_app }

with test_tabs

test "a listing's phrases are sorted by who covers them, and then by score" {
  tab = open_tab("/?app=3")
  expect tab.texts(css(".shelf-covered li"))
    == ["meal planner 85", "weekly dinner recipes 40", "larder 20"]
  expect tab.texts(css(".shelf-open li"))
    == ["grocery list 90", "recettes faciles 55", "meal prep 50"]
  expect tab.texts(css(".shelf-open mark")) == ["list", "recettes", "faciles", "prep"]
  expect tab.texts(css(".shelf-elsewhere li")) == ["liste de courses 80"]
}

test "a phrase with a banned word is blocked, and isn't open until the ban is lifted" {
  drift = listing(1, "Drift Free", "rain", subtitle: "Sleep")
  tab = open_app(app_of([drift], [phrase("rain", 9), phrase("best rain", 8)]), "free best")
  expect tab.texts(css(".shelf-blocked li")) == ["best rain 8"]
  expect tab.count(css(".shelf-open")) == 0

  tab.click("Banned words")
  tab.click("Remove: best")
  tab.click("Listings")
  expect tab.texts(css(".shelf-open li")) == ["best rain 8"]
  expect tab.count(css(".shelf-blocked")) == 0
}

test "a ban blocks only what some market still lacks, and only the banned word is marked" {
  both = [us, mexico]
  listings = [listing(1, "Drift Free", "", both), listing(2, "Best Rain", "")]
  phrases = [
    phrase("free", 9),
    phrase("best", 8),
    phrase("best rain", 7, both),
    phrase("free fan", 6),
  ]
  tab = open_app(app_of(listings, phrases), "free best")
  expect tab.texts(css(".shelf-covered li")) == ["free 9"]
  expect tab.texts(css(".shelf-elsewhere li")) == ["best 8"]
  expect tab.texts(css(".shelf-blocked li")) == ["best rain 7", "free fan 6"]
  expect tab.texts(css(".shelf-blocked mark")) == ["best", "free"]
}
