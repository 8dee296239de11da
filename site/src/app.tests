import test_tabs { css, open_tab }
import ./views/steps { figures, keywords, rows, statuses }

with test_tabs

test "the example in README.md goes just as it says" {
  set_time_limit(120s)

  tab = open_tab("/")
  tab.click(css("tbody a", text: "Larder"))
  expect figures(tab) == "56% | 395 of 695 | 75"

  tab.click("Phrases")
  expect rows(tab)[0] == "grocery list | 90 | None | Split between listings | –"

  tab.click("Listings")
  expect tab.texts(css(".offer :is(h2, .proposed, .dropped, .total)")) == [
    "Better keywords",
    "weekly,dinner,list,prep,faciles,recettes,yummy,kitchen",
    "Drops meal.",
    "Gains 195 points",
  ]
  tab.click("Use these keywords")
  expect figures(tab).starts_with("84% | 590 of 695")

  tab.click("weekly in keywords, earning")
  expect tab.texts(css(".word-card :is(.total, li)"))
    == ["Loses 40 points", "weekly dinner recipes Canada −40"]

  tab.click("yummy in keywords, unused")
  tab.click("Pin")
  tab.click("Clean up all")
  expect tab.texts(css(".swept del")) == ["kitchen", "repas", "cuisine"]
  expect tab.has_text(css("dialog"), "No phrase is lost in any market.")
  tab.click("Free 22 characters")
  expect keywords(tab) == "weekly,dinner,list,prep,faciles,recettes,yummy"

  expect tab.is_visible("Fix the subtitle by hand. It is 2 characters over.")
  tab.click("Edit listing")
  tab.type("Subtitle", "Recipes & Grocery Shopping")
  tab.click("Save")
  expect tab.texts(css(".field-subtitle .counter")) == ["26 of 30, 4 left"]

  tab.click("Changes")
  expect statuses(tab) == ["Not live", "Not live"]
  expect tab.is_checked("Release English (Canada)") and tab.is_checked("Release French")
  expect tab.texts(css(".totals div")) == ["Points live 0", "After the release 590"]
  tab.click("Download change sheet")
  expect tab.downloads().map(it => it.name) == ["Larder change sheet.csv"]
  tab.click("Mark as live")
  expect statuses(tab) == ["Live", "Live"]
}

test "every screen fits a phone" {
  set_time_limit(120s)

  tab = open_tab("/")
  tab.resize(360, 800)
  expect not tab.overflows_horizontally(css("html"))
  tab.click("Start with Drift")
  for section in Section.all {
    tab.click(section.label)
    expect not tab.overflows_horizontally(css("html"))
  }
}

test "pressing and typing at random never breaks the page" {
  set_time_limit(120s)

  tab = open_tab(each("/?app=1", "/?app=3&section=phrases"))
  tab.run_random_steps(60)
}

test "every tooltip on every screen can be reached with the keyboard" {
  set_time_limit(120s)

  mouse_only = css("[data-tip]:not(button, a[href], [tabindex='0'])")
  tab = open_tab("/")
  expect tab.count(css("[data-tip]")) > 0 and tab.count(mouse_only) == 0
  tab.click("Start with Drift")
  for section in Section.all {
    tab.click(section.label)
    expect tab.count(mouse_only) == 0
  }
}
