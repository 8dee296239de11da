import test_tabs { css, open_tab }
import ./steps { figures, keywords, words_drawn }

with test_tabs

test "an app opens from the register, with its figures and its first listing" {
  tab = open_tab("/")
  tab.click(css("tbody a", text: "Larder"))
  expect figures(tab) == "56% | 395 of 695 | 75"
  expect tab.texts(css(".listing-fields .counter"))
    == ["20 of 30, 10 left", "32 of 30, 2 over", "32 of 100, 68 left"]
  expect tab.count(css(".box.free")) == 78
  expect tab.texts(css(".reach")) == ["Counts in Canada · 42 characters wasted"]
  expect tab.texts(css(".languages button:has(.flag)")) == ["English (Canada)"]
}

test "each word is colored by its verdict" {
  tab = open_tab("/?app=1")
  expect words_drawn(tab, ".word.earning")
    == "Sleep,Sounds,Rain,Waves,Bedtime,Stories,baby,ocean,meditation"
  expect words_drawn(tab, ".word.backup") == "Drift,insomnia"  // The Spanish listing has both.
  expect words_drawn(tab, ".word.stranded") == "white"
  expect words_drawn(tab, ".word.repeated") == "sleep,rain"
  expect words_drawn(tab, ".word.unused") == "relax,app,peaceful,northlight,tranquil,night"
  tab.click("English (UK)")
  expect words_drawn(tab, ".word.banned") == "free"
}

test "the chosen listing outlasts a reload, and its keywords can be copied" {
  tab = open_tab("/?app=3")
  tab.click("French")
  tab.reload()
  expect keywords(tab) == "repas,cuisine,list"
  tab.click("Copy the keywords")
  expect tab.copied() == "repas,cuisine,list"
}

test "a link to an app that's gone leads back to the register" {
  tab = open_tab("/?app=99")
  tab.click("See all apps")
  expect tab.count(css("tbody tr")) == 3
}

test "a field that's exactly full isn't flagged" {
  tab = open_tab("/?app=3")
  tab.click("Edit listing")
  tab.type("Subtitle", "x".repeat(30))
  tab.click("Save")
  expect tab.texts(css(".field-subtitle .counter")) == ["30 of 30, 0 left"]
  expect tab.count(css(".flag, .counter.over")) == 0
}
