import ./fixtures { listing, live_as }

fn changed_fields(draft: Listing) -> Text {
  Field.all.filter(field => is_changed(draft, field)).map(field => field.name).join(" ")
}

test "any change of text counts, but a new order of keywords doesn't" {
  was = listing(1, "Drift", "white,noise,rain", subtitle: "Sleep Sounds")
  (title, subtitle, keywords, expected) = each(
    ("Drift", "Sleep Sounds", "rain,noise,white", ""),
    ("Drift", "Sleep Sounds", "white,noise,rain,rain", "keywords"),
    ("Drift", "Sleep sounds", "white,noise,rain", "subtitle"),
    ("Drift", "Sounds Sleep", "white,noise,rain", "subtitle"),
    ("Drift!", "", "", "title subtitle keywords"),
  )
  draft = live_as(listing(1, title, keywords, subtitle: subtitle), was)
  expect changed_fields(draft) == expected
  expect status(draft).label == if expected == "" { "Live" } else { "Changed" }
}

test "keywords are changed if another word is the one that's repeated" {
  draft = live_as(listing(1, "", "rain,fan,fan"), listing(1, "", "rain,rain,fan"))
  expect changed_fields(draft) == "keywords"
}

test "with no live version, each field that isn't empty is changed" {
  expect changed_fields(listing(1, "!", "rain")) == "title keywords"
  expect changed_fields(listing(1, "", "")) == "" and status(listing(1, "", "")) == :not_live
}
