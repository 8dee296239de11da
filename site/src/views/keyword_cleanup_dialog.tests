import test_tabs { css, open_tab }
import ../rules/fixtures { app_of, listing, mexico, phrase }
import ./steps { figures, keywords, open_app }

with test_tabs

test "a cleanup previews its words and its losses, spares a pinned word, and is one undo" {
  tab = open_tab("/?app=1")
  before = keywords(tab)
  tab.click("Clean up all")
  removed =
    "sleep,relax,app,peaceful,rain,tranquil,night,free,kip,snooze,sounds,sueño,schlaf,ruhe,regen"
  expect tab.texts(css(".swept del")).join(",") == removed
  expect tab.texts(css("dialog .lost li")) == ["free sleep sounds United Kingdom −35"]

  tab.click("Free 92 characters")
  expect keywords(tab) == "white,baby,insomnia,ocean,northlight,meditation"
  expect figures(tab) == "74% | 1,435 of 1,920 | 51"
  tab.click("Undo")
  expect keywords(tab) == before and tab.is_disabled("Undo")
}

test "only the ticked kinds of waste are swept" {
  tab = open_tab("/?app=3&listing=2")
  tab.click("Clean up all")
  tab.click("Repeated words")
  tab.click("Unused words")
  expect tab.is_disabled("Nothing to remove")
  tab.click("Stranded words")
  tab.click("Free 5 characters")
  expect keywords(tab) == "repas,cuisine"
}

test "a word that another tab pins while the preview is open survives" {
  (cleaner, pinner) = (open_tab("/?app=3"), open_tab("/?app=3"))
  cleaner.click("Clean up all")
  pinner.click("yummy in keywords, unused")
  pinner.click("Pin")
  cleaner.click("Free 27 characters")  // 13 of them are English, and 14 French.
  expect keywords(pinner) == "weekly,dinner,yummy"
}

test "a cleanup spares a listing that counts nowhere that a phrase is wanted, and says why" {
  has_market = each(false, true)
  markets: List<Int> = if has_market { [mexico] } else { [] }
  listings = [listing(1, "Drift", "rain,zen"), listing(2, "Drift", "regen,meer,regen", markets)]
  tab = open_app(app_of(listings, [phrase("rain", 9)]))
  tab.click("Clean up all")
  tab.click("Stranded words")
  expect tab.texts(css(".swept del")) == ["zen", "regen"] and tab.count(css(".spared")) == 1
  expect tab.has_text(css(".swept dd:last-child"), "No phrase is wanted in a market")
  tab.click("Free 10 characters")
  tab.click("Language 2")
  expect keywords(tab) == "regen,meer"
}
