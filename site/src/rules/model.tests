// Works on generated apps, and compares each step with a plain model of the brief. The model reads
// each field as the text that would be pasted into the store, and calls none of the rules.
import ./advice { Offer, advise }
import ./apps { App }
import ./cleanup { Sweep, cleaned }
import ./coverage { Effect, Target }
import ./fixtures { Sketch, Term }
import ./listings { Limits, Listing }
import ./summary { Tally }
import ./waste { Verdict }
import ./words

fn plain_words(text: Str) -> List<Text> {
  text.lower_ascii().replace(",", " ").words().list().map(word => "{word}")
}

fn words_of(listing: Listing) -> List<Text> {
  plain_words("{listing.title.text} {listing.subtitle.text} {listing.keywords.join(",")}")
}

fn needs(target: Target, word: Str) -> Bool { plain_words(target.phrase.wording.text).has(word) }

fn wanted(app: App) -> List<Target> {
  app.phrases.flat_map(phrase => {
    markets = app.markets.filter(market => phrase.market_ids.has(market.id))
    markets.map(market => Target { phrase, market })
  })
}

fn finds(listing: Listing, target: Target) -> Bool {
  held = words_of(listing)
  listing.market_ids.has(target.market.id)
    and plain_words(target.phrase.wording.text).all(word => held.has(word))
}

fn found(app: App, all: [Listing]) -> List<Target> {
  wanted(app).filter(target => all.any(listing => finds(listing, target)))
}

fn plain_effect(app: App, after: [Listing]) -> Effect {
  (was, now) = (found(app, app.listings), found(app, after))
  Effect { lost: was.filter(it => not now.has(it)), gained: now.filter(it => not was.has(it)) }
}

fn plain_tally(app: App) -> Tally {
  (all, covered) = (wanted(app), found(app, app.listings))
  Tally {
    covered: covered.size,
    wanted: all.size,
    covered_points: covered.sum(it => it.phrase.score),
    wanted_points: all.sum(it => it.phrase.score),
  }
}

// The verdict on a word of the first listing, counting from the start of its title.
fn plain_verdict(app: App, at: Size, ban: Str) -> Verdict {
  (listing, held) = (app.listings[0], words_of(app.listings[0]))
  if held[at] == ban { return :banned }
  if held[..at].has(held[at]) { return :repeated }

  served = wanted(app).filter(it => needs(it, held[at]) and listing.market_ids.has(it.market.id))
  covered = served.filter(it => finds(listing, it))
  if covered.any(it => not app.listings[1..].any(other => finds(other, it))) { return :earning }
  if not covered.is_empty() { :backup } else if served.is_empty() { :unused } else { :stranded }
}

// The keywords that a cleanup leaves in the first listing.
fn plain_cleanup(app: App, sweep: Sweep, ban: Str) -> Text {
  listing = app.listings[0]
  is_tracked = wanted(app).any(it => listing.market_ids.has(it.market.id))
  start = words_of(listing).size - listing.keywords.size
  var kept = List<Text>()
  for at, word in listing.keywords {
    first = listing.keywords.find(word) else panic("it's one of them")
    is_swept = match plain_verdict(app, start + first, ban) {
      :banned => sweep.banned
      :repeated => sweep.repeated
      :unused => sweep.unused and is_tracked
      :stranded => sweep.stranded and is_tracked
      else => false
    }

    if sweep.repeated and first < at { continue }
    if listing.pinned.has(word) or not is_swept { kept.push(word) }
  }

  kept.join(",")
}

fn expect_fair_offer(app: App, offer: Offer, ban: Str) {
  (text, limit) = match offer.field {
    :title => (offer.listing.title.text, app.limits.title)
    :subtitle => (offer.listing.subtitle.text, app.limits.subtitle)
    :keywords => (offer.listing.keywords.join(","), app.limits.keywords)
  }

  expect text.size <= limit and not plain_words(text).has(ban)
  expect offer.effect == plain_effect(app, [offer.listing] + app.listings[1..])
  expect offer.is_trade or offer.effect.lost.all(it => needs(it, ban))
  expect offer.field == :keywords or not offer.effect.gained.is_empty()
}

fn picked<T: Copy>(items: [T], choice: u8) -> T? {
  if items.is_empty() { none } else { items[Int(choice) % items.size] }
}

// The limits are tight, so that there are trades and longer titles to accept.
type Room = Int where 1 <= it <= 16
type Step = accept(u8) | clean(Sweep) | remove(u8) | pin(u8) | ban(Term)
type Steps = List<Step> where it.size <= 8

test "previews, verdicts, totals and pins agree with the model, step after step" (
  sketch: Sketch,
  rooms: (Room, Room, Room),
  steps: Steps,
) {
  limits = Limits { title: rooms.0, subtitle: rooms.1, keywords: rooms.2 }
  var app = App { ..sketch.app(), limits }, ban = ""
  var pins = words_of(app.listings[0]).filter(word => app.listings[0].pinned.any(it => it == word))

  for step in steps {
    (listing, banned) = (copy app.listings[0], words.split(ban))
    (offers, judged) = (advise(app, listing, banned).offers, waste.judge(app, listing, banned))
    verdicts = List.filled_by(words_of(listing).size, at => plain_verdict(app, at, ban))
    expect judged.map(it => it.verdict) == verdicts
    expect summary.tally(app, coverage.targets(app)) == plain_tally(app)
    for offer in offers { expect_fair_offer(app, offer, ban) }

    match step {
      :accept(choice) => if picked(offers, choice) is some(offer) {
        app.listings = app.listings_with(offer.listing)
      }
      :clean(sweep) => {
        after = cleaned(app, banned, sweep)
        expect after[0].keywords.join(",") == plain_cleanup(app, sweep, ban)
        expect coverage.effect(app, after) == plain_effect(app, after)
        expect plain_effect(app, after).lost.all(it => sweep.banned and needs(it, ban))
        app.listings = after
      }
      :remove(choice) => if picked(judged, choice) is some(it) and not it.is_pinned {
        removal = coverage.removal(app, listing, it.field, it.position)
        expect removal.effect == plain_effect(app, [removal.listing] + app.listings[1..])
        app.listings = app.listings_with(removal.listing)
      }
      :pin(choice) => if picked(judged, choice) is some(it) {
        app.listings[0].set_pinned(it.word, true)
        pins.push(it.word)
      }
      :ban(term) => ban = term.name
    }

    expect pins.all(word => words_of(app.listings[0]).has(word))
    expect pins.all(word => app.listings[0].pinned.any(it => it == word))
  }
}
