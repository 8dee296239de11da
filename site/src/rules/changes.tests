import ./fixtures { listing, live_as }

fn changed_names(draft: Listing) -> Text {
  changed_fields(draft).map(field => field.name).join(" ")
}

test "any change of text counts, but a new order of keywords doesn't" {
  was = listing(1, "Drift", "white,noise,rain", subtitle: "Sleep Sounds")
  (title, subtitle, keywords, expected) = each(
    ("Drift", "Sleep Sounds", "rain,noise,white", ""),
    ("Drift", "Sleep Sounds", "white,noise,rain,rain", "keywords"),
    ("Drift", "Sleep sounds", "white,noise,rain", "subtitle"),
    ("Drift", "Sounds Sleep", "white,noise,rain", "subtitle"),
    ("Drift!", "", "", "title subtitle keywords"),
  )
  draft = live_as(listing(1, title, keywords, subtitle: subtitle), was)
  expect changed_names(draft) == expected
  expect status(draft).label == if expected == "" { "Live" } else { "Changed" }
}

test "keywords are changed if another word is the one that's repeated" {
  draft = live_as(listing(1, "", "rain,fan,fan"), listing(1, "", "rain,rain,fan"))
  expect changed_names(draft) == "keywords"
}

test "with no live version, each field that isn't empty is changed" {
  expect changed_names(listing(1, "!", "rain")) == "title keywords"
  expect changed_names(listing(1, "", "")) == "" and status(listing(1, "", "")) == :not_live
}

test "added and dropped words come once each, in their field's order" {
  draft = live_as(
    listing(1, "Zen, Rain & Air: Zen", "sea,drift"),
    listing(1, "Sea Drift: RAIN, Sea", "sea,sea"),
  )
  found = word_changes(draft, :title)
  expect found.added.join(" ") == "zen air" and found.dropped.join(" ") == "sea drift"
  expect word_changes(draft, :keywords) == WordChanges { added: words.split("drift"), dropped: [] }
}
