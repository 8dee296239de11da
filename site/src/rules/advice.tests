import ./fixtures { app_of, listing, named, phrase }
import ./listings { Limit, Limits }
import ./standings
import ./words { split }

fn offered(app: App, limits: Limits, banned: Str = "") -> List<Text> {
  advise(App { ..app, limits }, app.listings[0], BanList(split(banned))).offers.map(offer => {
    "{offer.field.name} {offer.listing.text_of(offer.field)} {offer.effect.net_points()}"
  })
}

test "a field that can't do better gets no offer" {
  expect offered(app_of([listing(1, "", "zen,rain")], [phrase("rain", 9)]), Limits {}).is_empty()
}

test "a field that breaks a rule gets a repair, even if that gains nothing" {
  app = app_of([listing(1, "", "zen,rain")], [phrase("rain", 9), phrase("zen", 2)])
  expect offered(app, Limits {}, banned: "zen") == ["keywords rain -2"]
  expect offered(app, Limits { keywords: 5 }) == ["keywords rain -2"]
}

test "once the keywords are full, there's a trade and a longer subtitle or title" {
  app = app_of(
    [listing(1, "Drift", "fan", subtitle: "Sleep")],
    [phrase("fan", 1), phrase("rain", 9)],
  )
  expect offered(app, Limits { keywords: 8 }) == ["keywords fan,rain 9"]
  expect offered(app, Limits { keywords: 4, subtitle: 10 })
    == ["keywords rain 8", "subtitle Sleep Rain 9"]
  expect offered(app, Limits { keywords: 4, subtitle: 9 })
    == ["keywords rain 8", "title Drift Rain 9"]
}

test "a subtitle that has a banned word is never the start of a proposal" {
  app = app_of([listing(1, "Drift", "", subtitle: "Free")], [phrase("ırmak", 9)])
  expect offered(app, Limits { keywords: 1 }, banned: "free") == ["title Drift ırmak 9"]
}

test "a longer title or subtitle starts with the old one, however that ends" {
  text = each("Zen", "Zen-", "Zen:", "ΎΠΝΟΣ", "Cafe\u{301}", "睡眠", "Zen ☁️")
  phrases = [phrase("rain", 9)]
  app = app_of([listing(1, text, "", subtitle: text, pinned: text)], phrases)
  expect offered(app, Limits { keywords: 1 }) == ["subtitle {text} Rain 9"]
  expect offered(app, Limits { keywords: 1, subtitle: 1 }) == ["title {text} Rain 9"]
}

test "an empty subtitle can be filled to its last character" {
  app = app_of([listing(1, "Drift", "")], [phrase("rain", 9)])
  expect offered(app, Limits { keywords: 1, subtitle: 4 }) == ["subtitle Rain 9"]
  expect offered(app, Limits { keywords: 1, subtitle: 3, title: 10 }) == ["title Drift Rain 9"]
  expect offered(app, Limits { keywords: 1, subtitle: 3, title: 9 }).is_empty()
}

test "an offer that gives up an earning word is a trade, unless the word is banned" {
  app = app_of([listing(1, "", "zen,rain")], [phrase("rain", 9), phrase("zen", 2)])
  (limit, banned, is_trade) = each((Limit(5), "", true), (Limit(100), "zen", false))
  limited = App { ..app, limits: Limits { keywords: limit } }
  offers = advise(limited, app.listings[0], BanList(split(banned))).offers
  expect offers.map(offer => offer.is_trade) == [is_trade]
  expect named(offers[0].effect.lost) == ["zen in US"]
}

test "a soft hyphen doesn't carry a banned word into a proposal" {
  app = app_of([listing(1, "Drift", "", subtitle: "Kosten\u{ad}los")], [phrase("regen", 9)])
  expect offered(app, Limits { keywords: 1 }, banned: "kostenlos") == ["title Drift Regen 9"]
}

test "a ban that was pasted with a soft hyphen still keeps its word out" {
  app = app_of([listing(1, "Drift", "")], [phrase("kostenlos", 9)])
  expect offered(app, Limits {}, banned: "kosten\u{ad}los").is_empty()
}

test "a zero-width joiner doesn't carry a banned word into a proposal" {
  app = app_of([listing(1, "Drift", "", subtitle: "Fr\u{200d}ee")], [phrase("rain", 9)])
  expect offered(app, Limits { keywords: 1 }, banned: "free") == ["title Drift Rain 9"]
}

test "no proposal reads as a banned word, even one that an invisible character splits" {
  (start, end) = each(("fr", "ee"), ("無", "料"), ("นอน", "หลับ"), ("را", "یگان"))
  hidden = "{start}{each("\u{200b}", "\u{200c}", "\u{2060}", "\u{fe0f}")}{end}"
  app = app_of([listing(1, hidden, "", subtitle: hidden)], [phrase("rain", 9)])
  expect offered(app, Limits { keywords: 1 }) == ["subtitle {hidden} Rain 9"]
  expect offered(app, Limits { keywords: 1 }, banned: "{start}{end}").is_empty()
}

test "a banned word isn't proposed in another form, or inside a run of Lao" {
  (ban, text) =
    each(("フリー", "ﾌﾘｰアプリ"), ("مجاني", "مجـاني"), ("free", "#️⃣Free"), ("ຟຣີ", "ເພງຟຣີ"))
  app = app_of([listing(1, "Drift", "")], [phrase(text, 9)])
  expect offered(app, Limits {}).size == 1
  expect offered(app, Limits {}, banned: ban).is_empty()
}

test "a possessive is proposed whole, with a straight apostrophe and a small s" {
  drift = listing(1, "Drift", "rain", subtitle: "Sleep")
  app = app_of([drift], [phrase("children’s stories", 9)])
  expect offered(app, Limits { keywords: each(23, 100) }) == ["keywords children's,stories,rain 9"]

  pinned = App { ..app, listings: [Listing { ..drift, pinned: split("rain") }] }
  expect offered(pinned, Limits { keywords: 4, subtitle: each(24, 30) })
    == ["subtitle Sleep Children's Stories 9"]
}

test "no longer title or subtitle has a banned possessive, whatever it's run together with" {
  possessive = each("Calm's", "CALM’S", "Ｃａｌｍ＇ｓ")
  neighbor = each("", "'", "アプリ", "睡眠", "เพลง", "앱", "ℹ️")
  text = "{neighbor}{possessive}{neighbor}"
  app = app_of([listing(1, text, "", subtitle: text)], [phrase("rain", 9)])
  expect offered(app, Limits { keywords: 1 }, banned: "zen's") == ["subtitle {text} Rain 9"]
  expect offered(app, Limits { keywords: 1 }, banned: each("calm", "calm's")).is_empty()
}

test "a ban holds in Greek capitals and inside a Korean word, but other accents matter" {
  (texts, banned) = (["ΔΩΡΕΑΝ ΥΠΝΟΣ", "무료앱", "수면", "año"], "δωρεάν 무료 ano")
  app = app_of([listing(1, "Drift", "")], texts.map(text => phrase(text, 9)))
  expect offered(app, Limits {}, banned) == ["keywords 수면,año 18"]

  found = app.phrases.map(it => standings.standing(app, BanList(split(banned)), it, app.markets[0]))
  expect found.map(standings.label) == ["Blocked", "Blocked", "Open", "Open"]
  expect waste.judge(app, listing(1, "Drift ΔΩΡΕΑΝ", ""), BanList(split(banned)))
      .map(it => it.verdict)
    == [:unused, :banned]
}
