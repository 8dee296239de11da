import test_tabs { css, open_tab }
import ../rules/fixtures { listing, new_drafts }
import ./steps { open_app, rows }

with test_tabs

// Larder covers 85 + 160 + 70 + 40 + 40 of its 695 points. It wastes "Smart Grocery Shopping" (23),
// "meal,yummy,kitchen" (19), "Recettes et" (12), a second "de" (3) and its French keywords (18).
test "the register sums up each app" {
  tab = open_tab("/")
  expect tab.texts(css("tbody a")) == ["Drift", "Tempo", "Larder"]
  expect rows(tab)[2] == "L Larder | Pantry Labs | 56% | 2 | 8 | 75 | 1 | 2"
}

test "the best near misses come first, and each leads to its listing" {
  tab = open_tab("/")
  expect tab.texts(css(".miss mark")) == ["habit", "faciles", "noise", "list", "brown", "baby"]
  expect tab.texts(css(".miss b")) == ["+120", "+110", "+90", "+90", "+70", "+60"]
  tab.click(css(".miss mark", text: "faciles"))
  expect tab.texts(css("h1, .listing-fields h2")) == ["Larder", "French"]
}

// Drift's listings waste 51, 27, 31 and 34 characters. Its only fault is the banned word "free".
test "a banned word counts as waste, and as a field to fix" {
  expect rows(open_tab("/"))[0] == "D Drift | Northlight Studio | 76% | 4 | 18 | 143 | 1 | 3"
}

test "the register counts the listings that are changed or not live" {
  var app = new_drafts(english: "rain,noise,white")
  app.listings.push(listing(3, "", ""))
  tab = open_app(app)
  tab.visit("/")
  expect tab.texts(css("tbody td:last-child")) == ["2"]
}
