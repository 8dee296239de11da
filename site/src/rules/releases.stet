// What putting some of an app's drafts in the store would do.
import ./apps { App, Market, Phrase }
import ./coverage { Effect, Target, counts_in, covers }
import ./listings { Listing, Version }

// `ticked` has the ids of the listings to release.
pub fn marked_live(take app: App, ticked: [Int]) -> App {
  claim result == App { ..app, listings: result.listings }
  claim result.listings.size == app.listings.size and every i, was in app.listings {
    draft = Version { title: was.title, subtitle: was.subtitle, keywords: was.keywords }
    result.listings[i]
      == if ticked.has(was.id) { Listing { ..was, live_version: draft } } else { was }
  }

  listings = app.listings.map(it => {
    draft = Version { title: it.title, subtitle: it.subtitle, keywords: it.keywords }
    if ticked.has(it.id) { Listing { ..it, live_version: draft } } else { it }
  })

  App { ..app, listings }
}

// Whether a single live version, of a listing that counts in the market, has the whole phrase.
spec fn is_covered_live(target: Target, app: App) -> Bool {
  any listing in app.listings {
    listing.market_ids.has(target.market.id)
      and listing.live_version is some(it)
      and every word in target.phrase.wording.words {
        it.title.words.has(word) or it.subtitle.words.has(word) or it.keywords.has(word)
      }
  }
}

spec fn points_live(app: App, market: Market) -> Int {
  app.phrases.sum(phrase => {
    is_earning =
      phrase.market_ids.has(market.id) and is_covered_live(Target { phrase, market }, app)
    if is_earning { phrase.score } else { 0 }
  })
}

// The listings as the store has them.
fn in_store(app: App) -> List<Listing> {
  claim every target: Target { target.is_covered(result) == is_covered_live(target, app) }

  app.listings.filter_map(listing => listing.as_live())
}

pub data MarketPoints { market: Market, before: Int, after: Int }

// The effect's phrases come with the highest score first.
pub data Release { effect: Effect, markets: List<MarketPoints> }

pub fn Release.points_before(self) -> Int { @markets.sum(it => it.before) }

pub fn Release.points_after(self) -> Int { @markets.sum(it => it.after) }

pub fn preview(app: App, ticked: [Int]) -> Release {
  // It shows all that marking the release as live would lose or gain, and nothing else.
  claim every target: Target {
    is_wanted = app.phrases.has(target.phrase)
      and app.markets.has(target.market)
      and target.phrase.market_ids.has(target.market.id)
    (was, now) = (is_covered_live(target, app), is_covered_live(target, marked_live(app, ticked)))
    result.effect.lost.has(target) == (is_wanted and was and not now)
      and result.effect.gained.has(target) == (is_wanted and now and not was)
  }

  claim result.markets.size == app.markets.size and every i, market in app.markets {
    it = result.markets[i]
    it.market == market
      and it.before == points_live(app, market)
      and it.after == points_live(marked_live(app, ticked), market)
  }

  marked = marked_live(app, ticked)
  found = coverage.effect(App { ..app, listings: in_store(app) }, in_store(marked))
  Release {
    effect: Effect { lost: highest_first(found.lost), gained: highest_first(found.gained) },
    markets: app.markets.map(market => MarketPoints {
      market,
      before: points_in(app, market),
      after: points_in(marked, market),
    }),
  }
}

fn highest_first(targets: [Target]) -> List<Target> { targets.sorted_by(it => -it.phrase.score) }

fn points_in(app: App, market: Market) -> Int {
  claim result == points_live(app, market)

  counting = in_store(app).filter(listing => counts_in(listing, market))
  prove every phrase: Phrase {
    counting.any(it => covers(it, phrase)) == is_covered_live(Target { phrase, market }, app)
  }

  app.phrases.sum(phrase => {
    is_earning = phrase.market_ids.has(market.id) and counting.any(it => covers(it, phrase))
    if is_earning { phrase.score } else { 0 }
  })
}

// The languages of the unticked listings whose drafts would make up for a loss.
pub fn would_cover(unticked: [Listing], lost: Target) -> List<Text> {
  unticked
    .filter(it => counts_in(it, lost.market) and covers(it, lost.phrase))
    .map(it => it.language)
}
