// Works on generated apps, and compares each step with a plain model of the brief. The model reads
// each field as the text that would be pasted into the store, and calls none of the rules.
import csv
import ./advice { Offer, advise }
import ./apps { App }
import ./ban_cleanup
import ./ban_list { BanList }
import ./book { Book, Client }
import ./change_sheet { sheet_csv }
import ./changes
import ./coverage { Effect, Target }
import ./fixtures { Sketch, Term, spelled }
import ./keyword_cleanup { Sweep, cleaned }
import ./listings { Field, Limits, Listing, Version }
import ./releases
import ./summary { Tally }
import ./waste { Verdict }
import ./words { Wording }

fn plain_words(text: Str) -> List<Text> {
  var spaced = text.lower_ascii()
  for mark in [",", ":", "-", "&"] { spaced = spaced.replace(mark, " ") }
  spaced.words().list().map(word => "{word}")
}

fn words_of(listing: Listing) -> List<Text> {
  plain_words("{listing.title.text} {listing.subtitle.text} {listing.keywords.join(",")}")
}

fn needs(target: Target, word: Str) -> Bool { plain_words(target.phrase.wording.text).has(word) }

fn wanted(app: App) -> List<Target> {
  app.phrases.flat_map(phrase => {
    markets = app.markets.filter(market => phrase.market_ids.has(market.id))
    markets.map(market => Target { phrase, market })
  })
}

fn finds(listing: Listing, target: Target) -> Bool {
  held = words_of(listing)
  listing.market_ids.has(target.market.id)
    and plain_words(target.phrase.wording.text).all(word => held.has(word))
}

fn found(app: App, all: [Listing]) -> List<Target> {
  wanted(app).filter(target => all.any(listing => finds(listing, target)))
}

fn plain_effect(app: App, after: [Listing]) -> Effect {
  (was, now) = (found(app, app.listings), found(app, after))
  Effect { lost: was.filter(it => not now.has(it)), gained: now.filter(it => not was.has(it)) }
}

fn plain_tally(app: App) -> Tally {
  (all, covered) = (wanted(app), found(app, app.listings))
  Tally {
    covered: covered.size,
    wanted: all.size,
    covered_points: covered.sum(it => it.phrase.score),
    wanted_points: all.sum(it => it.phrase.score),
  }
}

// The verdict on a word of the first listing, counting from the start of its title.
fn plain_verdict(app: App, at: Size, ban: Str) -> Verdict {
  (listing, held) = (app.listings[0], words_of(app.listings[0]))
  if held[at] == ban { return :banned }
  if held[..at].has(held[at]) { return :repeated }

  served = wanted(app).filter(it => needs(it, held[at]) and listing.market_ids.has(it.market.id))
  covered = served.filter(it => finds(listing, it))
  if covered.any(it => not app.listings[1..].any(other => finds(other, it))) { return :earning }
  if not covered.is_empty() { :backup } else if served.is_empty() { :unused } else { :stranded }
}

// The keywords that a cleanup leaves in the first listing.
fn plain_cleanup(app: App, sweep: Sweep, ban: Str) -> Text {
  listing = app.listings[0]
  is_tracked = wanted(app).any(it => listing.market_ids.has(it.market.id))
  start = words_of(listing).size - listing.keywords.size
  var kept = List<Text>()
  for at, word in listing.keywords {
    first = listing.keywords.find(word) else panic("it's one of them")
    is_swept = match plain_verdict(app, start + first, ban) {
      :banned => sweep.banned
      :repeated => sweep.repeated
      :unused => sweep.unused and is_tracked
      :stranded => sweep.stranded and is_tracked
      else => false
    }

    if sweep.repeated and first < at { continue }
    if listing.pinned.has(word) or not is_swept { kept.push(word) }
  }

  kept.join(",")
}

fn expect_fair_offer(app: App, offer: Offer, ban: Str) {
  (text, limit) = match offer.field {
    :title => (offer.listing.title.text, app.limits.title)
    :subtitle => (offer.listing.subtitle.text, app.limits.subtitle)
    :keywords => (offer.listing.keywords.join(","), app.limits.keywords)
  }

  expect text.size <= limit and not plain_words(text).has(ban)
  expect offer.effect == plain_effect(app, [offer.listing] + app.listings[1..])
  expect offer.is_trade or offer.effect.lost.all(it => needs(it, ban))
  expect offer.field == :keywords or not offer.effect.gained.is_empty()
}

fn picked<T: Copy>(items: [T], choice: u8) -> T? {
  if items.is_empty() { none } else { items[Int(choice) % items.size] }
}

// The limits are tight, so that there are trades and longer titles to accept.
type Room = Int where 1 <= it <= 16
type Step = accept(u8) | clean(Sweep) | remove(u8) | pin(u8) | ban(Term)
type Steps = List<Step> where it.size <= 8

test "previews, verdicts, totals and pins agree with the model, step after step" (
  sketch: Sketch,
  rooms: (Room, Room, Room),
  steps: Steps,
) {
  limits = Limits { title: rooms.0, subtitle: rooms.1, keywords: rooms.2 }
  var app = App { ..sketch.app(), limits }, ban = ""
  var pins = words_of(app.listings[0]).filter(word => app.listings[0].pinned.any(it => it == word))

  for step in steps {
    (listing, banned) = (copy app.listings[0], BanList(words.split(ban)))
    (offers, judged) = (advise(app, listing, banned).offers, waste.judge(app, listing, banned))
    verdicts = List.filled_by(words_of(listing).size, at => plain_verdict(app, at, ban))
    expect judged.map(it => it.verdict) == verdicts
    expect summary.tally(app, coverage.targets(app)) == plain_tally(app)
    for offer in offers { expect_fair_offer(app, offer, ban) }

    match step {
      :accept(choice) => if picked(offers, choice) is some(offer) {
        app.listings = app.listings_with(offer.listing)
      }
      :clean(sweep) => {
        after = cleaned(app, banned, sweep)
        expect after[0].keywords.join(",") == plain_cleanup(app, sweep, ban)
        expect coverage.effect(app, after) == plain_effect(app, after)
        expect plain_effect(app, after).lost.all(it => sweep.banned and needs(it, ban))
        app.listings = after
      }
      :remove(choice) => if picked(judged, choice) is some(it) and not it.is_pinned {
        removal = coverage.removal(app, listing, it.field, it.position)
        expect removal.effect == plain_effect(app, [removal.listing] + app.listings[1..])
        app.listings = app.listings_with(removal.listing)
      }
      :pin(choice) => if picked(judged, choice) is some(it) {
        app.listings[0].set_pinned(it.word, true)
        pins.push(it.word)
      }
      :ban(term) => ban = term.name
    }

    expect pins.all(word => words_of(app.listings[0]).has(word))
    expect pins.all(word => app.listings[0].pinned.any(it => it == word))
  }
}

// The model keeps the store apart from the book, as each listing's three texts by its id.
type Store = Map<Int, List<Text>>

fn texts_of(listing: Listing) -> List<Text> {
  [listing.title.text, listing.subtitle.text, listing.keywords.join(",")]
}

fn version_of(texts: [Text]) -> Version {
  Version { title: Wording(texts[0]), subtitle: Wording(texts[1]), keywords: words.split(texts[2]) }
}

fn found_in(store: Store, app: App) -> List<Target> {
  wanted(app).filter(target => app.listings.any(listing => {
    held = plain_words((store.get(listing.id) else return false).join(" "))
    listing.market_ids.has(target.market.id)
      and plain_words(target.phrase.wording.text).all(word => held.has(word))
  }))
}

fn released(store: Store, app: App, ticked: [Int]) -> Store {
  var after = copy store
  for listing in app.listings {
    if ticked.has(listing.id) { after[listing.id] = texts_of(listing) }
  }

  after
}

fn only_in(text: Str, other: Str) -> Text {
  var kept = List<Text>()
  for word in plain_words(text) {
    if not kept.has(word) and not plain_words(other).has(word) { kept.push(word) }
  }

  kept.join(" ")
}

// A listing's rows on a change sheet.
fn plain_changes(store: Store, app: App, listing: Listing) -> List<List<Text>> {
  limits = [app.limits.title, app.limits.subtitle, app.limits.keywords]
  var rows = List<List<Text>>()
  for at, name in ["Title", "Subtitle", "Keywords"] {
    was: Text = if store.get(listing.id) is some(texts) { texts[at] } else { "" }
    now = texts_of(listing)[at]
    if was == now or (at == 2 and plain_words(was).sorted() == plain_words(now).sorted()) {
      continue
    }

    (added, dropped) = (only_in(now, was), only_in(was, now))
    rows.push([listing.language, name, was, now, "{now.size}", "{limits[at]}", added, dropped])
  }

  rows
}

fn plain_sheet(store: Store, app: App, ticked: [Int], ban: Str) -> List<List<Text>>? {
  var rows =
    app.listings.filter(it => ticked.has(it.id)).flat_map(it => plain_changes(store, app, it))
  if rows.any(
    row => row[3].size > (row[5].to_int() else panic("it's a limit"))
      or plain_words(row[3]).has(ban)
  ) {
    return none
  }

  (was, now) = (found_in(store, app), found_in(released(store, app, ticked), app))
  rows.push(["Change", "Phrase", "Market", "Points"])
  for (change, from, to) in [("Lost", copy was, copy now), ("Gained", copy now, copy was)] {
    for it in from.filter(it => not to.has(it)).sorted_by(it => -it.phrase.score) {
      rows.push([change, it.phrase.wording.text, it.market.name, "{it.phrase.score}"])
    }
  }

  rows.push(["Points live", "{was.sum(it => it.phrase.score)}"])
  rows.push(["Points after the release", "{now.sum(it => it.phrase.score)}"])
  rows
}

fn expect_fair_release(store: Store, app: App, ticked: [Int], ban: Str) {
  sheet = sheet_csv(app, BanList(words.split(ban)), ticked)
  cells: List<List<Text>>? = if sheet is some(text) { csv.rows(text, ',')[1..] } else { none }
  expect cells == plain_sheet(store, app, ticked, ban)

  release = releases.preview(app, ticked)
  (was, now) = (found_in(store, app), found_in(released(store, app, ticked), app))
  for it in release.markets {
    expect it.before
      == was.filter(target => target.market == it.market).sum(target => target.phrase.score)
    expect it.after
      == now.filter(target => target.market == it.market).sum(target => target.phrase.score)
  }

  // A listing is named beside a loss just if ticking it too would make up for that.
  unticked = app.listings.filter(it => not ticked.has(it.id))
  for lost in release.effect.lost {
    keepers = unticked.filter(it => found_in(released(store, app, ticked + [it.id]), app).has(lost))
    expect releases.would_cover(unticked, lost) == keepers.map(it => it.language)
  }
}

type Keywords = List<Term> where it.size <= 4
data Typed { title: Term?, subtitle: Term?, keywords: Keywords }

fn Typed.texts(self) -> List<Text> {
  [spelled([@title]), spelled([@subtitle]), @keywords.map(term => term.name).join(",")]
}

type LiveStep = mark | edit_live(Typed) | edit_draft(Typed) | back(Field) | accept | clean | remove

// Each step has a listing to work on, and a bit for each listing's tick.
type LiveSteps = List<(LiveStep, u8, u8)> where it.size <= 8

test "what's live, the releases and the change sheets agree with the model, step after step" (
  sketch: Sketch,
  rooms: (Room, Room, Room)?,
  term: Term?,
  starts_live: Bool,
  steps: LiveSteps,
) {
  var app = sketch.app(), store = Store()
  if rooms is some((title, subtitle, keywords)) {
    app.limits = Limits { title, subtitle, keywords }
  }

  ban = spelled([term])
  banned = BanList(words.split(ban))
  if starts_live {
    ids = app.listings.map(it => it.id)
    store = released(store, app, ids)
    app = releases.marked_live(app, ids)
  }

  for (step, choice, bits) in steps {
    listing = picked(app.listings, choice) else panic("a sketch has a listing")
    ticked = changes.pending(app).map(it => it.id).filter(id => (bits >> (id % 8)) & 1 == 0)
    expect_fair_release(store, app, ticked, ban)

    match step {
      :mark => {
        store = released(store, app, ticked)
        app = releases.marked_live(app, ticked)
      }
      :edit_live(typed) => {
        store[listing.id] = typed.texts()
        app.set_live(listing.id, version_of(typed.texts()))
      }
      // A form may hold any stale live version.
      :edit_draft(typed) => {
        version = version_of(typed.texts())
        app.save_draft(Listing { ..listing.with_fields(version), live_version: version })
      }
      :back(field) => if changes.back_to_live(listing, field) is some(draft) {
        expect texts_of(draft)[Int(field)] == store[listing.id][Int(field)]
        app.save_draft(draft.without_lost_pins())
      }
      :accept => if advise(app, listing, banned).offers.first() is some(offer) {
        app.save_draft(offer.listing)
      }
      :clean => app.listings = cleaned(app, banned, Sweep { stranded: true })
      :remove => if picked(waste.judge(app, listing, banned), bits) is some(it) {
        app.save_draft(listing.without(it.field, it.position))
      }
    }

    for it in app.listings {
      expect it.live_version == store.get(it.id).map(texts => version_of(texts))
      is_changed = not plain_changes(store, app, it).is_empty()
      expect changes.status(it).label
        == if not store.has(it.id) { "Not live" } else if is_changed { "Changed" } else { "Live" }
    }
  }
}

// Presses Remove word on the first word that's banned and isn't pinned, until there's none. The
// model does borrow that rule, since this cleanup's punctuation is defined by it.
fn by_hand(listing: Listing, bans: [Text]) -> Listing {
  for field in Field.all {
    for at, word in listing.words_in(field) {
      if bans.has(word) and not listing.pinned.has(word) {
        return by_hand(listing.without(field, at), bans)
      }
    }
  }

  listing
}

table Mark  | typed: Str {
  space     | " "
  comma     | ", "
  colon     | ": "
  dash      | "-"
  ampersand | " & "
}

type Titled = List<(Term, Mark)> where it.size <= 5
type Sketches = List<(Sketch, Titled)> where it.size <= 3

test "cleaning up banned words does what it showed, and what removing each by hand would" (
  sketches: Sketches,
  terms: (Term, Term?),
  starts_live: Bool,
) {
  bans = plain_words(spelled([terms.0, terms.1]))
  var client = Client { id: 1, name: "North", banned: BanList(words.split(bans.join(" "))) }
  for id, (sketch, titled) in sketches {
    var app = App { ..sketch.app(), id }
    app.listings[0].title =
      Wording(titled.map(((term, mark)) => "{term.name}{mark.typed}").join(""))
    client.apps.push(if starts_live { releases.marked_live(app, [0, 1]) } else { app })
  }

  other = Client { ..client, id: 2, name: "South" }
  var book = Book { clients: [other, client] }
  expect ban_cleanup.confirm(edit book, client)
  expect book.clients[0] == other

  var count = 0
  previews = ban_cleanup.preview(client)
  for app in client.apps {
    after = app.listings.map(it => by_hand(it, bans))
    expect book.clients[1].apps[app.id] == App { ..app, listings: after }

    var fields = List<Text>()
    for i, listing in app.listings {
      count += words_of(listing).size - words_of(after[i]).size
      for at, name in ["Title", "Subtitle", "Keywords"] {
        (was, now) = (texts_of(listing)[at], texts_of(after[i])[at])
        if was != now { fields.push("{listing.language}|{name}|{was}|{now}") }
      }
    }

    shown = previews.first_where(it => it.id == app.id)
    expect (shown is none) == fields.is_empty()
    if shown is some(it) {
      expect it.changes.map(
        change => "{change.language}|{change.field.label}|{change.before}|{change.after}"
      ) == fields
      expect it.effect == plain_effect(app, after)
    }
  }

  expect ban_cleanup.word_count(client) == count
}
