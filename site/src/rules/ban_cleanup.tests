import ./fixtures { app_of, book_of, cleaned_title, listing, live_as, named, phrase, two_clients }
import ./words { split }

fn shown(client: Client) -> List<Text> {
  preview(client).flat_map(app => app.changes.map(it => {
    "{app.name}, {it.language}, {it.field.name}: {it.before} → {it.after}"
  }))
}

fn lost(client: Client) -> List<List<Text>> { preview(client).map(app => named(app.effect.lost)) }

fn client_of(listings: [Listing], banned: Str) -> Client {
  book_of(app_of(listings, [phrase("free sleep", 1)]), banned).clients[0]
}

test "the preview has each field that would change, and each app's losses" {
  client = two_clients("free").clients[0]
  expect shown(client) == [
    "Drift, English, title: Drift: Free Sleep Sounds → Drift: Sleep Sounds",
    "Drift, English, keywords: free,white,noise,freedom,free → white,noise,freedom",
    "Drift, Spanish, keywords: lluvia,free,sleep → lluvia,sleep",
    "Tempo, English, subtitle: Focus Timer, Free → Focus Timer",
  ]
  expect lost(client) == [["free sleep in US", "free sleep in Mexico"], ["free timer in US"]]
  expect word_count(client) == 5 and word_count(cleaned(client)) == 0
}

test "an app with no banned word is left out of the preview" {
  client = two_clients("sonidos").clients[0]
  expect shown(client) == ["Drift, Spanish, subtitle: Sonidos → "] and lost(client) == [[]]
  expect preview(two_clients(each("zen", "")).clients[0]).is_empty()
}

test cleaned_title {
  "free calm", "Free"                           => ""
  "free calm", "Free, Calm's Rain & FREE Waves" => "Rain & Waves"
  "free", " -Freedom  for McDonald’s, "         => " -Freedom  for McDonald’s, "
  "mcdonald's", "McDonald & McDonald’s"         => "McDonald"
  "free 無料", "Ｆｒｅｅ 睡眠 無料アプリ"       => "睡眠"
  "mcdonald's", "McDonald'sアプリ"              => "McDonald'sアプリ"
}

test "a pinned word keeps every copy in its listing, and only there" {
  pinned = listing(1, "Free Sleep", "free,best,free", subtitle: "Free's Best", pinned: "free")
  client = client_of([pinned, listing(2, "Free Sleep", "")], "free best")
  expect shown(client) == [
    "Drift, Language 1, subtitle: Free's Best → ",
    "Drift, Language 1, keywords: free,best,free → free,free",
    "Drift, Language 2, title: Free Sleep → Sleep",
  ]
  expect lost(client) == [[]] and word_count(client) == 4
}

test "a live version keeps its banned words" {
  was = listing(1, "Free Sleep", "free")
  after = cleaned(client_of([live_as(was, was)], "free"))
  expect after.apps[0].listings == [live_as(listing(1, "Sleep", ""), was)]
  expect word_count(after) == 0
}

test "confirming cleans only the client that was previewed, and only as it was then" {
  before = two_clients("free")
  var book = copy before
  outdated = Client { ..before.clients[0], banned: BanList(split("free drift")) }
  expect not confirm(edit book, outdated)
  expect book == before
  expect confirm(edit book, before.clients[0])
  expect book.clients == [cleaned(before.clients[0]), before.clients[1]]
}
