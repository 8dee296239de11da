import test_tabs { BrowserTab, css }
import ../rules/fixtures { app_of, new_drafts, two_listings }
import ./steps { open_app, open_changes, save_fields, statuses }

with test_tabs

// Each changed field's name, its length, and then its lines.
fn shown(tab: BrowserTab) -> Text {
  tab.texts(css(".change :is(h3, .counter, dt, dd)")).map(it => it.replace(", ", ",")).join(" | ")
}

test "a changed field shows both texts, its length, and the words added and dropped" {
  tab = open_changes(new_drafts(spanish: "lluvia"))
  expect statuses(tab) == ["Changed", "Live"]
  expect shown(tab)
    == "Keywords | 10 of 100,90 left | Live | white,noise,rain | Draft | rain,ocean | Added | ocean | Dropped | white noise"
}

test "a repeated keyword or a capital is a change that adds no word, and a new order is none" {
  (subtitle, keywords, expected) = each(
    ("Sleep Sounds", "rain,noise,white", ""),
    (
      "Sleep Sounds",
      "white,noise,rain,rain",
      "Keywords | 21 of 100,79 left | Live | white,noise,rain | Draft | white,noise,rain,rain",
    ),
    (
      "Sleep sounds",
      "white,noise,rain",
      "Subtitle | 12 of 30,18 left | Live | Sleep Sounds | Draft | Sleep sounds",
    ),
  )
  tab = open_app(new_drafts("white,noise,rain", "lluvia"))
  save_fields(tab, "Edit listing", "Drift", subtitle, keywords)
  tab.click("Changes")
  expect statuses(tab) == [if expected == "" { "Live" } else { "Changed" }, "Live"]
  expect shown(tab) == expected
}

test "a live version that was typed in is compared with the draft" {
  tab = open_app(two_listings())
  save_fields(tab, "Edit what's live", "Drift", "Sleep Sounds", "Ocean, Rain")
  tab.click("Changes")
  expect statuses(tab) == ["Changed", "Not live"]
  expect tab.texts(css("[aria-label=English] dd"))
    == ["ocean,rain", "white,noise,rain", "white noise", "ocean"]
  expect tab.texts(css("[aria-label=Spanish] dd"))[..3] == ["Nothing", "Drift", "drift"]
}

test "an app with no listings has no changes" {
  expect open_changes(app_of([], [])).is_visible("No listings yet, so there's nothing to release.")
}
