import ./fixtures { listing, mexico, named, new_drafts, two_listings }

fn totals(release: Release) -> Text {
  by_market = release.markets.map(it => "{it.market.name} {it.before} to {it.after}")
  "{release.points_before()} to {release.points_after()}: {by_market.join(", ")}"
}

test "a listing with no live version covers nothing until it's released" {
  expect totals(preview(two_listings(), [1, 2])) == "0 to 290: US 0 to 230, Mexico 0 to 60"
  expect totals(preview(two_listings(), [2])) == "0 to 120: US 0 to 60, Mexico 0 to 60"
}

test "a draft's words don't combine with its live version's" {
  release = preview(new_drafts("brown,rain", "lluvia"), [1])
  expect totals(release) == "290 to 200: US 230 to 140, Mexico 60 to 60"
  expect named(release.effect.lost) == ["white noise in US"] and release.effect.gained.is_empty()
}

test "a phrase that moves between two ticked listings isn't lost" {
  release = preview(new_drafts(), [1, 2])
  expect totals(release) == "290 to 400: US 230 to 340, Mexico 60 to 60"
  expect release.effect.lost.is_empty()
  expect named(release.effect.gained) == ["brown noise in US", "ocean sounds in US"]
}

test "a loss names each unticked listing whose draft would cover it in that market" {
  var app = new_drafts()
  app.listings += [
    listing(3, "White Noise", "", [mexico]),
    listing(4, "White", ""),
    listing(5, "White", "noise"),
  ]
  lost = preview(app, [1]).effect.lost
  expect named(lost) == ["white noise in US"]
  expect would_cover(app.listings[1..], lost[0]) == ["Spanish", "Language 5"]
}
