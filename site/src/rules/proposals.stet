// Proposes better keyword fields. The search suggests words, and the functions here, which are
// proved, decide what goes in.
import ./apps { App }
import ./ban_list { BanList, is_banned }
import ./coverage { covers, is_up_to, missing_words }
import ./listings { Listing, keyword_length }
import ./packing { Need }
import ./waste { is_earning }
import ./words { Word, distinct }

// `:protect` keeps every word that a market depends on, and `:trade` may give one up for a better.
pub type Approach = protect | trade

// Why no field can be proposed. `length` is how long the words that have to stay would be.
pub type Obstacle = pinned_and_banned(Word) | no_room(length: Int)

// Whether the pinned keywords, by themselves, are within the limit and the bans.
pub spec fn are_pins_allowed(app: App, listing: Listing, banned: BanList) -> Bool {
  pins = distinct(listing.keywords).filter(word => listing.pinned.has(word))
  is_allowed(pins, app.limits.keywords, banned)
}

pub fn propose(app: App, listing: Listing, banned: BanList, approach: Approach) -> List<Word> {
  claim if succeeds { result.join(",").char_count() <= app.limits.keywords }
  claim if succeeds {
    every word in result { not is_banned(word, banned) }
  }

  claim if succeeds {
    every word in listing.pinned {
      if listing.keywords.has(word) { result.has(word) }
    }
  }

  claim if succeeds and approach == :protect {
    every word in listing.keywords {
      if is_earning(app, listing, word) and not is_banned(word, banned) {
        result.has(word) or listing.shows(word)
      }
    }
  }

  // It only gives up when the words that have to stay already break a rule.
  spec staying = words_to_keep(app, listing, banned, approach)
  claim succeeds == is_allowed(staying, app.limits.keywords, banned)
  claim if approach == :trade { succeeds == are_pins_allowed(app, listing, banned) }

  limit = app.limits.keywords
  kept = words_to_keep(app, listing, banned, approach)
  if not is_allowed(kept, limit, banned) { fail obstacle_in(kept, banned) }

  // The field's last word needs no comma, which is worth one more character.
  room = limit + 1 - packing.cost(kept)
  earners = packing.pack(needs(app, Listing { ..listing, keywords: kept }, banned), room)
  extended(kept, earners + spare_words(app, listing), limit, banned)
}

pub fn is_allowed(keywords: [Word], limit: Int, banned: BanList) -> Bool {
  claim result
    == (keywords.join(",").char_count() <= limit
      and every word in keywords { not is_banned(word, banned) })

  keyword_length(keywords) <= limit and keywords.all(word => not is_banned(word, banned))
}

fn obstacle_in(kept: [Word], banned: BanList) -> Obstacle {
  word = kept.first_where(it => is_banned(it, banned)) else return :no_room(keyword_length(kept))
  :pinned_and_banned(word)
}

fn words_to_keep(app: App, listing: Listing, banned: BanList, approach: Approach) -> List<Word> {
  claim if approach == :trade {
    result == distinct(listing.keywords).filter(word => listing.pinned.has(word))
  }

  distinct(listing.keywords).filter(word => {
    is_worth_keeping = not is_banned(word, banned) and not listing.shows(word)
    listing.pinned.has(word)
      or (approach == :protect and is_worth_keeping and is_earning(app, listing, word))
  })
}

// Adds each group whole, or not at all.
fn extended(kept: [Word], groups: [List<Word>], limit: Int, banned: BanList) -> List<Word> {
  proved require is_allowed(kept, limit, banned)
  claim is_allowed(result, limit, banned)
  claim every word in kept { result.has(word) }

  var field: List<Word> = kept
  for group in groups {
    longer = field + group.filter(word => not field.has(word))
    if is_allowed(longer, limit, banned) { field = longer }
  }

  field
}

// What the listing lacks for each phrase that no other listing covers. A phrase that has a banned
// word in it isn't pursued.
pub fn needs(app: App, listing: Listing, banned: BanList) -> List<Need> {
  app.phrases.filter_map(phrase => {
    if covers(listing, phrase) or phrase.has_banned_word(banned) { return none }

    markets = app.markets.count(market => is_up_to(listing, app, phrase, market))
    if markets == 0 { return none }
    Need { words: missing_words(listing, phrase), points: phrase.score * markets }
  })
}

// An old keyword may serve a search that nobody tracks, so it stays if there's still room for it.
// Those that back up another listing get the first chance.
fn spare_words(app: App, listing: Listing) -> List<List<Word>> {
  spare = listing.keywords.filter(word => not listing.shows(word))
  spare.sorted_by(word => not waste.is_helping(app, listing, word)).map(word => [word])
}
