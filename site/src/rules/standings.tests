import ./fixtures { Alphabet, app_of, large_book, listing, mexico, phrase, us }
import ./proposals
import ./words { split }

fn described(text: Str, market: Size = 0) -> Text {
  app = app_of([listing(1, "White", ""), listing(2, "Rain", "noise")], [])
  found = standing(app, BanList(split("free")), phrase(text, 1, [us, mexico]), app.markets[market])
  "{label(found)} {detail(found)}"
}

expect described("rain noise") == "Covered by Language 2"
expect described("white noise") == "Split between listings"
expect described("soft rain noise") == "Open needs soft"
expect described("free rain") == "Blocked by the ban on “free”"
expect described("rain", market: 1) == "Open no listing counts here"

test "a listing that doesn't count in the market is never the one that's named" {
  elsewhere = listing(1, "Soft White Rain Noise", "", [mexico])
  app = app_of([elsewhere, listing(2, "White", ""), listing(3, "Rain", "noise")], [])
  texts = ["rain noise", "white rain noise", "soft rain noise"]
  expect texts.map(text => standing(app, BanList([]), phrase(text, 1), app.markets[0])) == [
    :covered("Language 3"),
    :split(Gap { listing_id: 3, language: "Language 3", missing: split("white") }),
    :open(Gap { listing_id: 3, language: "Language 3", missing: split("soft") }),
  ]
}

// A rule that went through all of these bans for each word would run out of time.
test "no screen's work grows with the bans times the words, in any alphabet" {
  alphabet = Alphabet.all[each(0..Alphabet.all.size)]
  client = large_book(alphabet, 1).clients[0]
  more = List.filled_by(20_000, at => "{alphabet.letters}{at}").join(" ")
  (app, banned) = (client.apps[0], BanList(client.banned.words + split(more)))
  found = app.phrases.map(it => standing(app, banned, it, app.markets[0]))
  expect ["Covered", "Split", "Blocked", "Open"].map(it => found.count(other => label(other) == it))
    == [10, 90, 300, 600]
  expect near_misses(app, banned).size == 90
  expect proposals.needs(app, app.listings[0], banned).size == 690
}
