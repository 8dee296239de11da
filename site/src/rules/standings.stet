// Says where a phrase stands in a market: who covers it, or else why nobody does.
import ./apps { App, Market, Phrase }
import ./ban_list { BanList, has_no_ban, is_banned }
import ./coverage { Target, counts_in, covers, is_up_to, missing_words }
import ./words { Word }
import ./listings { Listing }

// The words of a phrase that a listing lacks.
pub data Gap { listing_id: Int, language: Text, missing: List<Word> }

spec fn is_gap_of(gap: Gap, listing: Listing, phrase: Phrase) -> Bool {
  gap.listing_id == listing.id
    and gap.language == listing.language
    and (every word in phrase.wording.words { listing.holds(word) or gap.missing.has(word) })
    and (every word in gap.missing { phrase.wording.words.has(word) and not listing.holds(word) })
}

fn gap_between(listing: Listing, phrase: Phrase) -> Gap {
  claim is_gap_of(result, listing, phrase)

  Gap {
    listing_id: listing.id,
    language: listing.language,
    missing: missing_words(listing, phrase),
  }
}

pub type Standing =
  | not_wanted
  | covered(language: Text)
  | blocked(banned_word: Word)
  | no_listing
  | split(Gap)  // Each word is in one of the market's listings, but none has them all.
  | open(Gap)

pub fn standing(app: App, banned: BanList, phrase: Phrase, market: Market) -> Standing {
  spec target = Target { phrase, market }
  claim (result is :covered(_))
    == (phrase.market_ids.has(market.id) and target.is_covered(app.listings))

  // The listing that's named counts in the market, and has the whole phrase by itself.
  claim if result is :covered(language) {
    any it in app.listings {
      it.language == language and it.market_ids.has(market.id) and covers(it, phrase)
    }
  }

  claim (result is :not_wanted) == not phrase.market_ids.has(market.id)
  claim if result is :blocked(word) { phrase.wording.words.has(word) and is_banned(word, banned) }
  claim if result is :no_listing {
    every it in app.listings { not it.market_ids.has(market.id) }
  }

  // The page tells people to add a gap's words to its listing, so that has to cover the phrase.
  claim if result is :split(gap) | :open(gap) {
    has_no_ban(phrase.wording.words, banned)
      and any it in app.listings { it.market_ids.has(market.id) and is_gap_of(gap, it, phrase) }
  }

  standing_given(app, phrase.first_banned_word(banned), phrase, market)
}

// A phrase's standing in each of the app's markets, for which its words are only looked up once.
pub fn in_each_market(app: App, banned: BanList, phrase: Phrase) -> List<Standing> {
  claim result.size == app.markets.size
  claim every i, market in app.markets { result[i] == standing(app, banned, phrase, market) }

  banned_word = phrase.first_banned_word(banned)
  app.markets.map(market => standing_given(app, banned_word, phrase, market))
}

fn standing_given(app: App, banned_word: Word?, phrase: Phrase, market: Market) -> Standing {
  if not phrase.market_ids.has(market.id) { return :not_wanted }
  if app.listings.first_where(it => counts_in(it, market) and covers(it, phrase)) is some(listing) {
    return :covered(listing.language)
  }

  if banned_word is some(word) { return :blocked(word) }

  counting = app.listings.filter(listing => counts_in(listing, market))
  closest = counting.min_by(listing => missing_words(listing, phrase).size) else return :no_listing
  gap = gap_between(closest, phrase)

  if phrase.wording.words.all(word => counting.any(listing => listing.holds(word))) {
    :split(gap)
  } else {
    :open(gap)
  }
}

pub table label(found: Standing) -> Str {
  :not_wanted => "Not wanted"
  :covered(_) => "Covered"
  :blocked(_) => "Blocked"
  :split(_)   => "Split"
  else        => "Open"
}

pub fn detail(found: Standing) -> Text {
  match found {
    :not_wanted => ""
    :covered(language) => "by {language}"
    :blocked(word) => "by the ban on “{word}”"
    :no_listing => "no listing counts here"
    :split(_) => "between listings"
    :open(gap) => "needs {gap.missing.join(", ")}"
  }
}

// A phrase that one listing misses by a single word, and the points that the word would earn for
// it.
pub data NearMiss { app_id: Int, app_name: Text, words: List<Word>, gap: Gap, points: Int }

// Gives each phrase's best near miss, if it has one.
pub fn near_misses(app: App, banned: BanList) -> List<NearMiss> {
  app.phrases.filter_map(phrase => {
    if phrase.has_banned_word(banned) { return none }
    app.listings.filter_map(listing => near_miss(app, listing, phrase)).max_by(miss => miss.points)
  })
}

fn near_miss(app: App, listing: Listing, phrase: Phrase) -> NearMiss? {
  gap = gap_between(listing, phrase)
  if gap.missing.size != 1 { return none }

  points = phrase.score * app.markets.count(market => is_up_to(listing, app, phrase, market))
  if points == 0 { return none }
  NearMiss { app_id: app.id, app_name: app.name, words: phrase.wording.words, gap, points }
}
