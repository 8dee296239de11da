import test_tabs { css, open_tab }
import ./steps { figures, keywords, words_drawn }

with test_tabs

test "a new app goes from nothing to full coverage" {
  tab = open_tab("/")
  tab.click("Add app")
  tab.type("App name", "Cairn")
  expect tab.is_disabled("Save")
  tab.type("Client name", "Fieldwork")
  tab.click("Save")
  expect tab.texts(css("h1")) == ["Cairn"] and figures(tab) == "0% | 0 of 0 | 0"

  tab.click("Add listing")
  tab.type("Language", "English")
  tab.type("Title", "Cairn Maps")
  tab.click("Save")
  tab.click("Phrases")
  tab.click("Add phrases")
  tab.type("One phrase on each line", "hiking maps, 30\ncairn, 10")
  tab.click("Add 2 phrases")
  expect figures(tab) == "25% | 10 of 40 | 5"

  tab.click("Listings")
  tab.click("Use these keywords")
  tab.reload()
  expect keywords(tab) == "hiking" and figures(tab) == "100% | 40 of 40 | 0"
}

test "a proposal follows the app's own limit" {
  tab = open_tab("/?app=3")
  tab.click("App settings")
  tab.type("Keyword limit", "0")
  expect tab.is_disabled("Save")
  tab.type("Keyword limit", "9")
  tab.click("Save")
  expect tab.texts(css(".proposed")) == ["list,prep"]
}

test "each field keeps its own limit, even when the settings are saved again" {
  tab = open_tab("/?app=3")
  tab.click("App settings")
  tab.type("Title limit", "25")
  tab.type("Subtitle limit", "40")
  tab.type("Keyword limit", "60")
  tab.click("Save")
  tab.click("App settings")
  tab.click("Save")
  expect tab.texts(css(".listing-fields .counter"))
    == ["20 of 25, 5 left", "32 of 40, 8 left", "32 of 60, 28 left"]
}

test "an app that moves to another client comes under that client's bans" {
  tab = open_tab("/?app=1&listing=2")
  expect words_drawn(tab, ".word.banned") == "free"
  tab.click("App settings")
  tab.type("Client name", "pantry labs")
  tab.click("Save")
  expect tab.texts(css(".identity p")) == ["Pantry Labs"] and tab.count(css(".word.banned")) == 0
}

test "a deleted app can be brought back" {
  tab = open_tab("/?app=2")
  tab.click("App settings")
  tab.click("Delete")
  expect tab.texts(css("tbody a")) == ["Drift", "Larder"]
  tab.click("Undo")
  expect tab.texts(css("tbody a")) == ["Drift", "Tempo", "Larder"]
}
