// An app, with its markets, its listings and the phrases that it should be found by.
import json { Json }
import ./ban_list { BanList, is_banned }
import ./listings { Limits, Listing, Version }
import ./words { Word, Wording }

pub type Score = Int where 1 <= it <= 1_000_000, "Enter a whole number from 1 to 1,000,000."

pub data Market is Json { key id: Int, name: Text }

// `market_ids` are the markets in which the phrase is wanted.
pub data Phrase is Json { wording: Wording, score: Score, market_ids: List<Int> }
  where not wording.words.is_empty()

pub fn Phrase.first_banned_word(self, banned: BanList) -> Word? {
  @wording.words.first_where(word => is_banned(word, banned))
}

// No proposal or hint pursues such a phrase, though a listing may already cover it.
pub fn Phrase.has_banned_word(self, banned: BanList) -> Bool {
  @first_banned_word(banned) is not none
}

pub data App is Json {
  key id: Int,
  name: Text,
  limits: Limits = Limits {},
  markets: List<Market> = [],
  listings: List<Listing> = [],
  phrases: List<Phrase> = [],
}

pub fn App.listing(self, id: Int) -> Listing? { @listings.first_where(listing => listing.id == id) }

// Whether this is one of the app's listings, and the only one with its id.
pub spec fn App.has_listing(self, listing: Listing) -> Bool {
  at = @listings.find_where(it => it.id == listing.id) else return false
  @listings[at] == listing and every i, other in @listings { i == at or other.id != listing.id }
}

// The app's listings as they would be with this one changed, or added if it's new.
pub fn App.listings_with(self, changed: Listing) -> List<Listing> {
  claim match @listings.find_where(listing => listing.id == changed.id) {
    some(place) => result == @listings.with_item_at(place, changed)
    none => result == @listings + [changed]
  }

  // The change is never dropped, and it never overwrites another listing.
  claim result.has(changed)
  claim every other in @listings { other.id == changed.id or result.has(other) }

  at = @listings.find_where(listing => listing.id == changed.id) else return @listings + [changed]
  var all = copy @listings
  all[at] = changed
  all
}

// Saves all of a listing but its live version, whatever the draft's own copy of that says.
pub fn App.save_draft(edit self, draft: Listing) {
  claim any it in @listings { it == Listing { ..draft, live_version: it.live_version } }

  // No live version changes or goes, and a new listing has none.
  claim @listings.size >= (old @listings).size
    and every i, it in @listings { it.live_version == (old @listings).get(i)?.live_version }

  @listings = @listings_with(Listing { ..draft, live_version: @listing(draft.id)?.live_version })
}

pub fn App.set_live(edit self, listing_id: Int, version: Version) {
  claim @listings.size == (old @listings).size and every i, was in old @listings {
    @listings[i]
      == if was.id == listing_id { Listing { ..was, live_version: version } } else { was }
  }

  for edit listing in @listings {
    if listing.id == listing_id { listing.live_version = copy version }
  }
}

// Each listing has the same words and pins, and counts in the same markets apart from this one.
spec fn differ_only_in_market(before: [Listing], after: [Listing], market_id: Int) -> Bool {
  after.size == before.size and every i, was in before {
    after[i] == Listing { ..was, market_ids: after[i].market_ids } and every id: Int {
      id == market_id or after[i].market_ids.has(id) == was.market_ids.has(id)
    }
  }
}

// Adds a market or renames it, and says which listings count there.
pub fn App.put_market(edit self, market: Market, listing_ids: [Int]) {
  claim differ_only_in_market(old @listings, @listings, market.id)
  claim every it in @listings { it.market_ids.has(market.id) == listing_ids.has(it.id) }

  if @markets.find_where(it => it.id == market.id) is some(at) {
    @markets[at] = market
  } else {
    @markets.push(market)
  }

  for edit listing in @listings {
    if listing.market_ids.has(market.id) == listing_ids.has(listing.id) { continue }
    listing.market_ids.retain(id => id != market.id)
    if listing_ids.has(listing.id) { listing.market_ids.push(market.id) }
  }
}

// The market has to be a new one, in which no phrase is wanted yet.
pub fn App.want_every_phrase_in(edit self, market_id: Int) {
  for edit phrase in @phrases { phrase.market_ids.push(market_id) }
}

pub fn App.remove_market(edit self, id: Int) {
  claim differ_only_in_market(old @listings, @listings, id)

  @markets.retain(market => market.id != id)
  for edit listing in @listings { listing.market_ids.retain(other => other != id) }
  for edit phrase in @phrases { phrase.market_ids.retain(other => other != id) }
}

// Two phrases are the same search if they have the same words in the same order.
pub spec fn has_each_search_once(phrases: [Phrase]) -> Bool {
  every i, a in phrases {
    every j, b in phrases { i == j or a.wording.words != b.wording.words }
  }
}

spec fn takes_in(whole: Phrase, part: Phrase) -> Bool {
  whole.wording.words == part.wording.words
    and whole.score >= part.score
    and every id in part.market_ids { whole.market_ids.has(id) }
}

// Makes one phrase of those that are the same search, with the first one's wording.
pub fn merged(phrases: [Phrase]) -> List<Phrase> {
  claim has_each_search_once(result) and result.size <= phrases.size

  // No search is dropped, or loses score or a market.
  claim every was in phrases {
    any it in result { takes_in(it, was) }
  }

  var firsts = Map<List<Word>, Phrase>()
  for at, phrase in phrases {
    invariant firsts.size <= at
    invariant every search, it in firsts { it.wording.words == search }
    invariant every was in phrases[..at] {
      firsts.get(was.wording.words) is some(it) and takes_in(it, was)
    }

    edit first = firsts.get_or_insert(phrase.wording.words, phrase)
    first.score = max(first.score, phrase.score)
    first.market_ids += phrase.market_ids.filter(id => not first.market_ids.has(id))
  }

  firsts.values()
}

fn App.place_of(self, wording: Wording) -> Size? {
  claim match result {
    some(at) => at < @phrases.size and @phrases[at].wording.words == wording.words
    none => every it in @phrases { it.wording.words != wording.words }
  }

  @phrases.find_where(it => it.wording.words == wording.words)
}

pub fn App.phrase(self, wording: Wording) -> Phrase? { @phrases[try @place_of(wording)] }

// Puts a phrase in place of the one that's the same search, or at the end if there's none.
pub fn App.put_phrase(edit self, phrase: Phrase) {
  claim if has_each_search_once(old @phrases) { has_each_search_once(@phrases) }

  if @place_of(phrase.wording) is some(at) { @phrases[at] = phrase } else { @phrases.push(phrase) }
}

// Saves an edit of the phrase that had this wording. If it's been reworded into a search that
// another tab has just added, the two become one. Returns whether the phrase was still there.
pub fn App.edit_phrase(edit self, wording: Wording, phrase: Phrase) -> Bool {
  claim if has_each_search_once(old @phrases) { has_each_search_once(@phrases) }

  // Editing never adds to the number of phrases, and can't bring back one that has gone.
  claim @phrases.size <= (old @phrases).size
  spec is_there = any it in old @phrases { it.wording.words == wording.words }
  claim result == is_there
  claim if is_there {
    any it in @phrases { takes_in(it, phrase) }
  } else {
    self == old self
  }

  at = @place_of(wording) else return false
  @phrases[at] = phrase
  if phrase.wording.words != wording.words { @phrases = merged(@phrases) }
  true
}

// Returns whether the phrase was still there.
pub fn App.remove_phrase(edit self, wording: Wording) -> Bool {
  at = @place_of(wording) else return false
  _ = @phrases.remove(at)
  true
}
