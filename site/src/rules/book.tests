import ./apps { Market, Phrase }
import ./ban_list { is_banned }
import ./fixtures { Sketch, app_of, book_of, listing, mexico, phrase, us }
import ./words { split }

fn outline(book: Book) -> List<Text> {
  book.clients.map(client => "{client.name}: {client.apps.map(app => app.name).join(" ")}")
}

test "an app is filed under its client, and can move to another" {
  var book = Book { clients: [] }
  book.put_app(App { id: 1, name: "Drift" }, "North", 10)
  book.put_app(App { id: 2, name: "Tempo" }, "NORTH", 11)
  book.put_app(App { id: 1, name: "Doze" }, "North", 12)
  expect outline(book) == ["North: Doze Tempo"]
  book.put_app(App { id: 1, name: "Doze" }, "South", 13)
  expect outline(book) == ["North: Tempo", "South: Doze"]
}

test "a market says which listings count in it, and leaves no trace when it's removed" {
  var app = app_of(
    [listing(1, "", "", [us, mexico]), listing(2, "", "", [us])],
    [phrase("a", 1, [us, mexico])],
  )
  app.put_market(Market { id: mexico, name: "México" }, [2])
  expect app.markets.map(it => it.name) == ["US", "México"]
  expect app.listings[0].market_ids == [us] and app.listings[1].market_ids == [us, mexico]
  app.remove_market(us)
  expect app.listings[1].market_ids == [mexico] and app.phrases[0].market_ids == [mexico]
}

test "a backup reads back, and one that's damaged is refused" {
  app = app_of(
    [listing(7, "Drift", "rain", pinned: "rain"), listing(8, "", "")],
    [phrase("fan", 5)],
  )
  book = Book { clients: [Client { id: 1, name: "North", apps: [app] }] }
  text = json.encode(book)
  expect read_backup(text) == book
  expect read_backup(text.replace("rain", "Rain")) is none
  expect read_backup(text.replace("fan", "!")) is none
  expect read_backup(text.replace("8", "7")) is none
  expect read_backup(each("", "[]", `{}`)) is none
}

test "a client outlasts their last app only if they have bans" {
  var book = Book { clients: [Client { id: 10, name: "North", banned: BanList(split("free")) }] }
  book.put_app(App { id: 1, name: "Drift" }, each("North", "South"), 11)
  book.remove_app(1)
  expect outline(book) == ["North: "]
}

test "a backup that has a phrase with and without a soft hyphen is still read" {
  app = app_of([], [phrase("kosten\u{ad}los", 5), phrase("kostenlos", 5)])
  expect read_backup(json.encode(book_of(app))) == book_of(app_of([], [app.phrases[0]]))
}

test "phrases are merged only within an app, and if their words are in the same order" {
  app = app_of([], [phrase("rain sounds", 50), phrase("sounds rain", 70)])
  var book = book_of(app)
  book.clients[0].apps.push(App { ..app, id: 2 })
  expected = copy book
  book.clients[0].apps[1].phrases.push(phrase("rain sounds", 20))
  expect read_backup(json.encode(book)) == expected
}

test "a book that was saved in halves opens with all of its keywords, pins and bans" {
  halves = listing(1, "Men’s Health", "women,s,rain,rain", pinned: "men s women")
  book = book_of(app_of([halves], [phrase("women's health", 9)]), "mcdonald s")
  expect read_backup(json.encode(book)) == book
}

test "a backup is refused if two clients have the same name" {
  other = Client { id: 1, name: "North", apps: [App { id: 1, name: "Drift" }] }
  strict = Client {
    id: 2,
    name: "NORTH",
    banned: BanList(split("free")),
    apps: [App { id: 2, name: "Tempo" }],
  }

  expect read_backup(json.encode(Book { clients: [other, strict] })) is none
  expect read_book(json.encode(Book { clients: [other, strict] })) is not none
  expect read_backup(json.encode(Book { clients: [other, Client { ..strict, name: "South" }] }))
    is not none
}

test "each search is read once, with its first wording, best score and every market" (
  sketch: Sketch,
  score: u8,
) {
  var app = sketch.app()
  app.phrases += app.phrases.reversed()
    .map(it => phrase("{it.wording.text.upper_ascii()}!", Int(score) + 1, [mexico]))

  var expected = List<Phrase>()
  for first in app.phrases {
    if expected.any(it => it.wording.words == first.wording.words) { continue }
    twins = app.phrases.filter(it => it.wording.words == first.wording.words)
    best = twins.map(it => it.score).max() else panic("a phrase is its own twin")
    markets = [us, mexico].filter(id => twins.any(it => it.market_ids.has(id)))
    expected.push(phrase(first.wording.text, best, markets))
  }

  var found = read_backup(json.encode(book_of(app, "free"))) else panic("it was refused")
  for edit it in found.clients[0].apps[0].phrases { it.market_ids.sort() }
  expect found == book_of(App { ..app, phrases: expected }, "free")
}

test "a client's bans are saved as a plain list of words, and catch other spellings once read" {
  saved = `{"clients":[{"id":1,"name":"North","banned":["δωρεάν","fußball"],"apps":[]}]}`
  book = read_backup(saved) else panic("it was refused")
  expect json.encode(book) == saved
  expect split("ΔΩΡΕΑΝ FUSSBALL").all(it => is_banned(it, book.clients[0].banned))
}
