import test_tabs { BrowserTab, css }
import ../rules/fixtures { app_of, listing, live_as, new_drafts, phrase, two_listings, word }
import ./steps { figures, keywords, open_app, open_changes, save_fields, statuses }

with test_tabs

// Each changed field's name, its length, and then its lines.
fn shown(tab: BrowserTab) -> Text {
  tab.texts(css(".change :is(h3, .counter, dt, dd)")).map(it => it.replace(", ", ",")).join(" | ")
}

test "a changed field shows both texts, its length, and the words added and dropped" {
  tab = open_changes(new_drafts(spanish: "lluvia"))
  expect statuses(tab) == ["Changed", "Live"]
  expect shown(tab)
    == "Keywords | 10 of 100,90 left | Live | white,noise,rain | Draft | rain,ocean | Added | ocean | Dropped | white noise"
}

test "a repeated keyword or a capital is a change that adds no word, and a new order is none" {
  (subtitle, keywords, expected) = each(
    ("Sleep Sounds", "rain,noise,white", ""),
    (
      "Sleep Sounds",
      "white,noise,rain,rain",
      "Keywords | 21 of 100,79 left | Live | white,noise,rain | Draft | white,noise,rain,rain",
    ),
    (
      "Sleep sounds",
      "white,noise,rain",
      "Subtitle | 12 of 30,18 left | Live | Sleep Sounds | Draft | Sleep sounds",
    ),
  )
  tab = open_app(new_drafts("white,noise,rain", "lluvia"))
  save_fields(tab, "Edit listing", "Drift", subtitle, keywords)
  tab.click("Changes")
  expect statuses(tab) == [if expected == "" { "Live" } else { "Changed" }, "Live"]
  expect shown(tab) == expected
}

test "a live version that was typed in is compared with the draft" {
  tab = open_app(two_listings())
  save_fields(tab, "Edit what's live", "Drift", "Sleep Sounds", "Ocean, Rain")
  tab.click("Changes")
  expect statuses(tab) == ["Changed", "Not live"]
  expect tab.texts(css("[aria-label=English] dd"))
    == ["ocean,rain", "white,noise,rain", "white noise", "ocean"]
  expect tab.texts(css("[aria-label=Spanish] dd"))[..3] == ["Nothing", "Drift", "drift"]
}

test "an app with no listings has no changes" {
  expect open_changes(app_of([], [])).is_visible("No listings yet, so there's nothing to release.")
}

test "Back to live previews its losses and its pins, and then puts the field back" {
  var app = new_drafts()
  app.listings[0].set_pinned(word("ocean"), true)
  tab = open_changes(app)
  tab.click("Back to live: English, keywords")
  expect tab.texts(css("dialog .lost li")) == ["ocean sounds US −40"]
  expect tab.count(css("dialog .gained")) == 0
  expect tab.texts(css("dialog .alert")) == ["This removes what you pinned: ocean."]
  tab.click("Cancel")
  expect tab.is_disabled("Undo")

  tab.click("Back to live: English, keywords")
  tab.click("Put it back")
  expect statuses(tab) == ["Live", "Changed"] and figures(tab).contains("360 of 400")
  tab.press("control+z")
  expect figures(tab).contains("400 of 400")
  tab.click("Redo")
  tab.click("Listings")
  expect keywords(tab) == "white,noise,rain"

  // A pin that was left behind would show once its word came back.
  save_fields(tab, "Edit listing", "Drift", "Sleep Sounds", "ocean")
  expect tab.is_visible("ocean in keywords, earning")
}

test "Back to live takes back one field, and keeps a pin whose word is still in the draft" {
  draft = listing(1, "Zen", "zen", subtitle: "Fan", pinned: "zen")
  was = listing(1, "Rain", "air", subtitle: "Sea")
  tab = open_changes(app_of([live_as(draft, was)], [phrase("rain fan", 7)]))
  tab.click("Back to live: Language 1, title")
  expect tab.texts(css("dialog li")) == ["rain fan US +7"] and tab.count(css("dialog .alert")) == 0
  tab.click("Put it back")
  expect tab.texts(css(".change h3")) == ["Subtitle", "Keywords"] and tab.count(css("dialog")) == 0
  tab.click("Listings")
  expect tab.is_visible("zen in keywords, unused, pinned")
}

test "a listing that isn't live has nothing to go back to" {
  expect open_changes(two_listings()).count(css(".change button")) == 0
}
