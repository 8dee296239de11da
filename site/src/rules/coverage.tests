import ./fixtures { app_of, listing, mexico, named, phrase, us }
import ./listings { Field }

fn covered(app: App) -> List<Text> {
  named(targets(app).filter(target => target.is_covered(app.listings)))
}

test "the three fields of one listing combine, in any order" {
  english = listing(1, "Drift: Sleep", "rain", subtitle: "Sounds")
  app = app_of([english], [phrase("Rain sounds, sleep", 5), phrase("rain sound", 5)])
  expect covered(app) == ["Rain sounds, sleep in US"]
}

test "two listings in one market don't combine" {
  app = app_of([listing(1, "White", ""), listing(2, "", "noise")], [phrase("white noise", 5)])
  expect covered(app).is_empty()
}

test "a listing covers nothing in a market where it doesn't count" {
  app = app_of([listing(1, "Rain", "", [mexico])], [phrase("rain", 5, [us, mexico])])
  expect covered(app) == ["rain in Mexico"]
}

test "a phrase is lost only in the markets where no other listing covers it" {
  app = app_of(
    [listing(1, "Sounds", "rain", [us, mexico]), listing(2, "", "rain,sounds", [mexico])],
    [phrase("rain sounds", 40, [us, mexico]), phrase("fan sounds", 7, [us, mexico])],
  )
  change = effect(app, app.listings_with(listing(1, "Sounds", "fan", [us, mexico])))
  expect named(change.lost) == ["rain sounds in US"]
  expect named(change.gained) == ["fan sounds in US", "fan sounds in Mexico"]
  expect change.net_points() == -26
}

test "a field's length is in characters, and includes its commas" {
  spanish = listing(1, "Sueño", "niño, bebé")
  expect Field.all.map(field => spanish.length_of(field)) == [5, 0, 9]
}

test "a possessive is covered only by the same possessive" {
  wanted = phrase("women's health", 9)
  expect not covers(listing(1, "Men's Health", "", subtitle: "For Women"), wanted)
  expect not covers(listing(1, "Health", "women,womens,s"), wanted)

  curly = listing(1, "Women’s Health", "")
  expect covers(curly, wanted) and not covers(curly, phrase(each("women", "womens"), 9))
  expect curly.without(:title, 0).title.text == "Health"
  expect curly.without(:title, 1).title.text == "Women’s"
}

test "any other apostrophe separates words" {
  expect covers(listing(1, "L'application météo", ""), phrase("application météo", 9))
  expect covers(listing(1, "Kids' Games", ""), phrase("kids games", 9))
}
