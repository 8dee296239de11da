// Short ways to build apps in tests.
import unicode
import ./apps { App, Market, Phrase, Score }
import ./ban_cleanup
import ./ban_list { BanList }
import ./book { Book, Client }
import ./coverage { Target }
import ./listings { Listing, Version }
import ./punctuation { without_word }
import ./words { Word, Wording, split }

pub const us = 1
pub const mexico = 2

pub fn word(text: Str) -> Word { split(text)[0] }

// Checks that each word of the text can be taken out by itself.
pub fn comes_apart(text: Str) -> Bool {
  all = split(text)
  List
    .filled_by(all.size, at => at)
    .all(at => split(without_word(Wording(text), at).text) == all[..at] + all[at + 1..])
}

pub fn listing(
  id: Int,
  title: Str,
  keywords: Str,
  markets: [Int] = [us],
  subtitle: Str = "",
  pinned: Str = "",
) -> Listing {
  Listing {
    id,
    language: "Language {id}",
    title: Wording(title),
    subtitle: Wording(subtitle),
    keywords: split(keywords),
    pinned: split(pinned),
    market_ids: markets,
  }
}

pub fn phrase(text: Str, score: Score, markets: [Int] = [us]) -> Phrase {
  Phrase { wording: Wording(text), score, market_ids: markets }
}

pub fn app_of(listings: [Listing], phrases: [Phrase]) -> App {
  markets = [Market { id: us, name: "US" }, Market { id: mexico, name: "Mexico" }]
  App { id: 1, name: "Drift", markets, listings, phrases }
}

// A draft, with another listing's fields as its live version.
pub fn live_as(draft: Listing, was: Listing) -> Listing {
  version = Version { title: was.title, subtitle: was.subtitle, keywords: was.keywords }
  Listing { ..draft, live_version: version }
}

// An app with two listings that aren't live, which cover 290 of its 400 points.
pub fn two_listings() -> App {
  english = listing(1, "Drift", "white,noise,rain", subtitle: "Sleep Sounds")
  spanish = listing(2, "Drift", "lluvia", [us, mexico], subtitle: "Sonidos")
  app_of(
    [Listing { ..english, language: "English" }, Listing { ..spanish, language: "Spanish" }],
    [
      phrase("ocean sounds", 40),
      phrase("white noise", 90),
      phrase("rain sounds", 80),
      phrase("brown noise", 70),
      phrase("sonidos lluvia", 60, [us, mexico]),
    ],
  )
}

// The same app once both listings are live, and their drafts have been given these keywords.
pub fn new_drafts(english: Str = "rain,ocean", spanish: Str = "lluvia,white,brown,noise") -> App {
  var app = two_listings()
  for edit it in app.listings {
    it = live_as(Listing { ..it, keywords: split(if it.id == 1 { english } else { spanish }) }, it)
  }

  app
}

pub fn book_of(app: App, banned: Str = "") -> Book {
  Book { clients: [Client { id: 1, name: "North", banned: BanList(split(banned)), apps: [app] }] }
}

// What Clean up banned words leaves of a title.
pub fn cleaned_title(banned: Str, title: Str) -> Text {
  client = book_of(app_of([listing(1, title, "")], []), banned).clients[0]
  ban_cleanup.cleaned(client).apps[0].listings[0].title.text
}

// Northlight's apps are Drift and Tempo, and another client's is Larder. All three have "free".
pub fn two_clients(
  banned: Str,
  tempo_title: Str = "Tempo",
  tempo_subtitle: Str = "Focus Timer, Free",
) -> Book {
  english = listing(
    1,
    "Drift: Free Sleep Sounds",
    "free,white,noise,freedom,free",
    subtitle: "Rain & Waves",
  )
  spanish = listing(2, "Drift", "lluvia,free,sleep", [us, mexico], subtitle: "Sonidos")
  drift = app_of(
    [Listing { ..english, language: "English" }, Listing { ..spanish, language: "Spanish" }],
    [phrase("free sleep", 50, [us, mexico]), phrase("white noise", 90)],
  )

  timer = Listing {
    ..listing(1, tempo_title, "habit", subtitle: tempo_subtitle),
    language: "English",
  }

  tempo = App { ..app_of([timer], [phrase("free timer", 30)]), id: 2, name: "Tempo" }
  larder = App { ..app_of([listing(1, "Larder", "free,recipes")], []), id: 3, name: "Larder" }
  Book {
    clients: [
      Client { id: 1, name: "Northlight", banned: BanList(split(banned)), apps: [drift, tempo] },
      Client { id: 2, name: "Pantry", banned: BanList(split("recipes")), apps: [larder] },
    ],
  }
}

pub fn named(targets: [Target]) -> List<Text> {
  targets.map(target => "{target.phrase.wording.text} in {target.market.name}")
}

// Generated apps draw on only a few words, so that their listings and phrases often overlap.
pub type Term = a | fan | rain | sleep | sounds | thunder

pub data Reach { in_us: Bool, in_mexico: Bool }

pub data ListingSketch {
  title: Term?,
  subtitle: Term?,
  keywords: List<Term>,
  pinned: Term?,
  reach: Reach,
}

pub data PhraseSketch { first: Term, second: Term?, third: Term?, score: u8, reach: Reach }
pub data Sketch { first: ListingSketch, others: List<ListingSketch>, phrases: List<PhraseSketch> }

pub fn spelled(terms: [Term?]) -> Text { terms.filter_map(term => term?.name).join(" ") }

fn Reach.ids(self) -> List<Int> {
  [us, mexico].filter(id => if id == us { @in_us } else { @in_mexico })
}

pub fn Sketch.app(self) -> App {
  var listings = List<Listing>()
  for id, it in [@first] + @others {
    keywords = it.keywords.map(term => term.name).join(",")
    (subtitle, pinned) = (spelled([it.subtitle]), spelled([it.pinned]))
    listings.push(listing(id, spelled([it.title]), keywords, it.reach.ids(), subtitle, pinned))
  }

  app_of(
    listings,
    @phrases.map(
      it => phrase(spelled([it.first, it.second, it.third]), Int(it.score) + 1, it.reach.ids())
    ),
  )
}

// Each has 16 letters. The Greek ones have accents, which a ban ignores.
pub table Alphabet | letters: Str {
  latin            | "abcdefghijklmnop"
  cyrillic         | "абвгдежзиклмнопр"
  greek            | "άβγδέζήθίκλμνξόπ"
}

// Each number below 4,096 has a word of its own.
fn Alphabet.word(self, number: Int) -> Text {
  letters = unicode.graphemes(@letters).list()
  [number, number / 16, number / 256, number * 7, number * 11].map(it => letters[it % 16]).join("")
}

fn Alphabet.words(self, numbers: [Int]) -> Text { numbers.map(it => @word(it)).join(" ") }

// A book with 10 listings, 1,000 phrases that are wanted everywhere, and 300 bans. In each market
// 10 phrases are covered, 90 are split, 300 are blocked and 600 are open.
pub fn large_book(alphabet: Alphabet, market_count: Size) -> Book {
  ids = List.filled_by(market_count, at => at + 1)
  listings =
    List.filled_by(10, at => listing(at, alphabet.words([at]), alphabet.words([10 + at]), ids))
  phrases = List.filled_by(1000, at => {
    numbers: List<Int> = if at < 100 { [at / 10, 10 + at % 10] } else { [at % 10, 2000 + at, at] }
    phrase(alphabet.words(numbers), 1000 - at, ids)
  })

  markets = ids.map(id => Market { id, name: "Market {id}" })
  book_of(
    App { ..app_of(listings, phrases), markets },
    alphabet.words(List.filled_by(300, at => 700 + at)),
  )
}
