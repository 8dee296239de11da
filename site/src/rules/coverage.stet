// Which phrases are covered in which markets, and what a change would do to that.
import ./apps { App, Market, Phrase }
import ./listings { Listing }
import ./words { Word }

// A phrase in one of the markets where it's wanted. Each target is worth its phrase's score.
pub data Target { phrase: Phrase, market: Market }

pub fn targets(app: App) -> List<Target> {
  claim every phrase in app.phrases {
    every market in app.markets {
      if phrase.market_ids.has(market.id) { result.has(Target { phrase, market }) }
    }
  }

  claim every target in result {
    app.phrases.has(target.phrase)
      and app.markets.has(target.market)
      and target.phrase.market_ids.has(target.market.id)
  }

  var found = List<Target>()
  for phrase in app.phrases {
    for market in app.markets {
      if phrase.market_ids.has(market.id) { found.push(Target { phrase, market }) }
    }
  }

  found
}

pub fn points(counted: [Target]) -> Int { counted.sum(target => target.phrase.score) }

pub fn covers(listing: Listing, phrase: Phrase) -> Bool {
  claim result == every word in phrase.wording.words {
    listing.title.words.has(word) or listing.subtitle.words.has(word) or listing.keywords.has(word)
  }

  phrase.wording.words.all(word => listing.holds(word))
}

pub fn missing_words(listing: Listing, phrase: Phrase) -> List<Word> {
  words.distinct(phrase.wording.words.filter(word => not listing.holds(word)))
}

pub fn counts_in(listing: Listing, market: Market) -> Bool { listing.market_ids.has(market.id) }

// Whether a phrase is wanted in any market where the listing counts.
pub fn is_wanted_of(listing: Listing, app: App, phrase: Phrase) -> Bool {
  app.markets.any(market => phrase.market_ids.has(market.id) and counts_in(listing, market))
}

// Whether it's up to this listing to cover a phrase in a market, since no other one does.
pub fn is_up_to(listing: Listing, app: App, phrase: Phrase, market: Market) -> Bool {
  phrase.market_ids.has(market.id)
    and counts_in(listing, market)
    and not app.listings.any(
      it => it.id != listing.id and counts_in(it, market) and covers(it, phrase)
    )
}

pub fn Target.is_covered(self, all: [Listing]) -> Bool {
  claim result == any listing in all {
    listing.market_ids.has(@market.id) and covers(listing, @phrase)
  }

  // Words from different listings never combine. If each one lacks a word, the phrase isn't
  // covered, whatever the others hold.
  claim if every listing in all {
    any word in @phrase.wording.words { not listing.holds(word) }
  } {
    not result
  }

  all.any(listing => counts_in(listing, @market) and covers(listing, @phrase))
}

// What a change to an app's listings would do. Every preview on the page is one of these.
pub data Effect { lost: List<Target>, gained: List<Target> }

pub fn effect(app: App, after: [Listing]) -> Effect {
  // No phrase or market that would be lost is left out, and there are no false alarms.
  claim every phrase in app.phrases {
    every market in app.markets {
      target = Target { phrase, market }
      is_lost = target.is_covered(app.listings) and not target.is_covered(after)
      result.lost.has(target) == (phrase.market_ids.has(market.id) and is_lost)
    }
  }

  wanted = targets(app)
  Effect {
    lost: wanted.filter(target => target.is_covered(app.listings) and not target.is_covered(after)),
    gained: wanted.filter(
      target => not target.is_covered(app.listings) and target.is_covered(after)
    ),
  }
}

pub fn Effect.net_points(self) -> Int { points(@gained) - points(@lost) }
