import ./fixtures { Sketch, Term, app_of, listing, mexico, phrase, spelled, us }
import ./listings { Limit, Limits }
import ./words { split }

fn proposed(app: App, limit: Limit, banned: Str = "", approach: Approach = :protect) -> Text {
  limited = App { ..app, limits: Limits { keywords: limit } }
  propose(limited, app.listings[0], BanList(split(banned)), approach).join(",")
}

test "leftover characters are used up to the very last one" {
  app = app_of([listing(1, "Sleep", "rain")], [phrase("rain", 1), phrase("sleep bebé", 9)])
  expect proposed(app, 9) == "rain,bebé"
  expect proposed(app, 8) == "rain"
}

test "a wasted word gives way only when its room is needed" {
  app = app_of([listing(1, "Sleep", "zen,sleep,spa")], [phrase("rain", 9)])
  expect proposed(app, 100) == "rain,zen,spa"
  expect proposed(app, 8) == "rain,zen"
}

test "an earning word is given up only in a trade, and a pinned one never" {
  phrases = [phrase("fan", 1), phrase("rain", 9)]
  expect proposed(app_of([listing(1, "", "fan")], phrases), 5) == "fan"
  expect proposed(app_of([listing(1, "", "fan")], phrases), 5, approach: :trade) == "rain"
  expect proposed(app_of([listing(1, "", "fan", pinned: "fan")], phrases), 5, approach: :trade)
    == "fan"
}

test "a banned word is dropped, and nothing is added for a phrase that has one" {
  app = app_of(
    [listing(1, "", "free")],
    [phrase("free", 50), phrase("free music", 90), phrase("rain", 1)],
  )
  expect proposed(app, 100, banned: "Free") == "rain"
}

test "a phrase is worth its score in each market that no other listing covers" {
  both = [us, mexico]
  app = app_of(
    [listing(1, "", "", both), listing(2, "Wind", "", [mexico])],
    [phrase("wind", 15, both), phrase("rain", 10, both), phrase("wave", 19, [us])],
  )
  expect proposed(app, 4) == "rain"
}

test "a word in another listing is added again, since listings don't combine" {
  app = app_of([listing(1, "White", ""), listing(2, "Noise", "")], [phrase("white noise", 9)])
  expect proposed(app, 100) == "noise"
}

test "nothing is proposed when a pin can't be kept within the rules" {
  app = app_of([listing(1, "", "free,rain", pinned: "free rain")], [])
  expect proposed(app, 100, banned: "free") fails :pinned_and_banned("free")
  expect proposed(app, 8) fails :no_room(9)
}

test "the text of a proposal keeps the rules when it's read back" (
  sketch: Sketch,
  size: u8,
  ban: Term?,
  approach: Approach,
) {
  (app, limit) = (sketch.app(), Int(size % 40) + 1)
  text = proposed(app, limit, spelled([ban]), approach) catch _ { return }
  (before, after) = (app.listings[0], Listing { ..app.listings[0], keywords: split(text) })
  expect text.char_count() <= limit and distinct(after.keywords) == after.keywords
  expect after.keywords.all(word => word != spelled([ban]))
  expect before.pinned.all(word => after.keywords.has(word) or not before.keywords.has(word))

  lost = coverage.effect(app, app.listings_with(after)).lost
  expect approach == :trade
    or lost.all(it => it.phrase.wording.words.any(word => word == spelled([ban])))
}
