import ./fixtures { app_of, listing, mexico, phrase, us }
import ./words { split }

fn described(text: Str, market: Size = 0) -> Text {
  app = app_of([listing(1, "White", ""), listing(2, "Rain", "noise")], [])
  found = standing(app, split("free"), phrase(text, 1, [us, mexico]), app.markets[market])
  "{label(found)} {detail(found)}"
}

expect described("rain noise") == "Covered by Language 2"
expect described("white noise") == "Split between listings"
expect described("soft rain noise") == "Open needs soft"
expect described("free rain") == "Blocked by the ban on “free”"
expect described("rain", market: 1) == "Open no listing counts here"
