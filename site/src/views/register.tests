import test_tabs { css, open_tab }
import ./steps { rows }

with test_tabs

// Larder covers 85 + 160 + 70 + 40 + 40 of its 695 points. It wastes "Smart Grocery Shopping" (23),
// "meal,yummy,kitchen" (19), "Recettes et" (12), a second "de" (3) and its French keywords (18).
test "the register sums up each app" {
  tab = open_tab("/")
  expect tab.texts(css("tbody a")) == ["Drift", "Tempo", "Larder"]
  expect rows(tab)[2] == "L Larder | Pantry Labs | 56% | 2 | 8 | 75 | 1"
}
