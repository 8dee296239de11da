// Which phrases are covered in which markets, and what a change would do to that.
import ./apps { App, Market, Phrase }
import ./listings { Field, Listing }
import ./words { Word }

// A phrase in one of the markets where it's wanted. Each target is worth its phrase's score.
pub data Target { phrase: Phrase, market: Market }

pub fn targets(app: App) -> List<Target> {
  claim every phrase in app.phrases {
    every market in app.markets {
      if phrase.market_ids.has(market.id) { result.has(Target { phrase, market }) }
    }
  }

  claim every target in result {
    app.phrases.has(target.phrase)
      and app.markets.has(target.market)
      and target.phrase.market_ids.has(target.market.id)
  }

  var found = List<Target>()
  for phrase in app.phrases {
    for market in app.markets {
      if phrase.market_ids.has(market.id) { found.push(Target { phrase, market }) }
    }
  }

  found
}

pub fn points(counted: [Target]) -> Int { counted.sum(target => target.phrase.score) }

pub fn covers(listing: Listing, phrase: Phrase) -> Bool {
  claim result == every word in phrase.wording.words {
    listing.title.words.has(word) or listing.subtitle.words.has(word) or listing.keywords.has(word)
  }

  phrase.wording.words.all(word => listing.holds(word))
}

pub fn missing_words(listing: Listing, phrase: Phrase) -> List<Word> {
  words.distinct(phrase.wording.words.filter(word => not listing.holds(word)))
}

pub fn counts_in(listing: Listing, market: Market) -> Bool { listing.market_ids.has(market.id) }

// Whether a phrase is wanted in any market where the listing counts.
pub fn is_wanted_of(listing: Listing, app: App, phrase: Phrase) -> Bool {
  app.markets.any(market => phrase.market_ids.has(market.id) and counts_in(listing, market))
}

// Whether it's up to this listing to cover a phrase in a market, since no other one does.
pub fn is_up_to(listing: Listing, app: App, phrase: Phrase, market: Market) -> Bool {
  phrase.market_ids.has(market.id)
    and counts_in(listing, market)
    and not app.listings.any(
      it => it.id != listing.id and counts_in(it, market) and covers(it, phrase)
    )
}

pub fn Target.is_covered(self, all: [Listing]) -> Bool {
  claim result == any listing in all {
    listing.market_ids.has(@market.id) and covers(listing, @phrase)
  }

  // Words from different listings never combine. If each one lacks a word, the phrase isn't
  // covered, whatever the others hold.
  claim if every listing in all {
    any word in @phrase.wording.words { not listing.holds(word) }
  } {
    not result
  }

  all.any(listing => counts_in(listing, @market) and covers(listing, @phrase))
}

// What a change to an app's listings would do. Every preview on the page is one of these.
pub data Effect { lost: List<Target>, gained: List<Target> }

pub fn effect(app: App, after: [Listing]) -> Effect {
  // No phrase or market that would be lost is left out, and there are no false alarms.
  claim every phrase in app.phrases {
    every market in app.markets {
      target = Target { phrase, market }
      is_lost = target.is_covered(app.listings) and not target.is_covered(after)
      result.lost.has(target) == (phrase.market_ids.has(market.id) and is_lost)
    }
  }

  // The same goes for what would be gained.
  claim every phrase in app.phrases {
    every market in app.markets {
      target = Target { phrase, market }
      is_gained = not target.is_covered(app.listings) and target.is_covered(after)
      result.gained.has(target) == (phrase.market_ids.has(market.id) and is_gained)
    }
  }

  // Neither list has a phrase or a market that the app doesn't have.
  claim every target in result.lost + result.gained {
    app.phrases.has(target.phrase) and app.markets.has(target.market)
  }

  wanted = targets(app)
  Effect {
    lost: wanted.filter(target => target.is_covered(app.listings) and not target.is_covered(after)),
    gained: wanted.filter(
      target => not target.is_covered(app.listings) and target.is_covered(after)
    ),
  }
}

pub fn Effect.net_points(self) -> Int { points(@gained) - points(@lost) }

// Rewording a listing loses just what was up to that listing, and that it no longer covers.
pub fn effect_of_rewording(app: App, before: Listing, after: Listing) -> Effect {
  proved require after.id == before.id and after.market_ids == before.market_ids
  claim result == effect(app, app.listings_with(after))
  claim if app.has_listing(before) {
    every target: Target {
      result.lost.has(target)
        == (depends_on(target, app, before) and not covers(after, target.phrase))
    }
  }

  all = app.listings_with(after)
  prove if app.has_listing(before) {
    (every it in all { it == after or (it.id != before.id and app.listings.has(it)) })
      and (every it in app.listings { it == before or (it.id != before.id and all.has(it)) })
      and app.listings.has(before)
  }

  effect(app, all)
}

// Whether this is one of the app's targets, and the listing is the only one that covers it.
pub spec fn depends_on(target: Target, app: App, listing: Listing) -> Bool {
  app.phrases.has(target.phrase)
    and app.markets.has(target.market)
    and covers(listing, target.phrase)
    and is_up_to(listing, app, target.phrase, target.market)
}

// A listing as it would be without one copy of a word, and what saving it would do.
pub data Removal { listing: Listing, effect: Effect }

pub fn removal(app: App, before: Listing, field: Field, position: Size) -> Removal {
  require position < before.words_in(field).size
  claim result.listing == before.without(field, position)
  claim result.effect == effect(app, app.listings_with(result.listing))

  // A phrase is lost exactly when it needs the word's last copy, and no other listing covers it.
  spec word = before.words_in(field)[position]
  claim if app.has_listing(before) {
    every target: Target {
      is_last_copy = target.phrase.wording.words.has(word) and before.copies_of(word) == 1
      result.effect.lost.has(target) == (depends_on(target, app, before) and is_last_copy)
    }
  }

  listing = before.without(field, position)
  prove before.copies_of(word) >= 1 and before.holds(word)
  prove every phrase: Phrase {
    covers(listing, phrase)
      == (covers(before, phrase) and (listing.holds(word) or not phrase.wording.words.has(word)))
  }

  Removal { listing, effect: effect_of_rewording(app, before, listing) }
}
