import ./fixtures { Sketch, app_of, listing, phrase }
import ./words { split }

const nothing = Sweep { banned: false, repeated: false, unused: false }
const everything = Sweep { stranded: true }

fn swept(sweep: Sweep, pinned: Str = "") -> Text {
  english = listing(1, "Sleep", "rain,sleep,zen,white,free,rain", pinned: pinned)
  app = app_of([english], [phrase("sleep rain", 1), phrase("white noise", 1)])
  cleaned(app, BanList(split("free")), sweep)[0].text_of(:keywords)
}

test "each kind of waste is swept only when it's chosen" {
  expect swept(nothing) == "rain,sleep,zen,white,free,rain"
  expect swept(Sweep { ..nothing, banned: true }) == "rain,sleep,zen,white,rain"
  expect swept(Sweep { ..nothing, repeated: true }) == "rain,zen,white,free"
  expect swept(Sweep { ..nothing, unused: true }) == "rain,sleep,white,free,rain"
  expect swept(Sweep { ..nothing, stranded: true }) == "rain,sleep,zen,free,rain"
  expect swept(everything) == "rain"
}

test "a pinned word survives, whatever is wrong with it" {
  expect swept(everything, pinned: "sleep zen white free rain") == "rain,sleep,zen,white,free"
}

test "two listings that back each other up don't both lose their word" {
  app = app_of([listing(1, "", "fan"), listing(2, "", "fan")], [phrase("fan", 1)])
  expect cleaned(app, BanList([]), everything) == app.listings
}

test "with no bans, a cleanup loses nothing, and a second finds nothing" (
  sketch: Sketch,
  sweep: Sweep,
) {
  app = sketch.app()
  once = cleaned(app, BanList([]), sweep)
  expect coverage.effect(app, once).lost.is_empty()
  expect cleaned(App { ..app, listings: once }, BanList([]), sweep) == once
}

test "a listing that no phrase is wanted of loses only its repeated and banned keywords" {
  app = app_of([listing(1, "Schlaf", "regen,schlaf,gratis,meer,regen")], [])
  expect cleaned(app, BanList(split("gratis")), everything)[0].text_of(:keywords) == "regen,meer"
}
