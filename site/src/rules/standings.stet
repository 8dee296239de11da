// Says where a phrase stands in a market: who covers it, or else why nobody does.
import ./apps { App, Market, Phrase }
import ./coverage { Target, counts_in, covers, missing_words }
import ./words { Word, is_banned }

// What the closest listing lacks.
pub data Gap { listing_id: Int, language: Text, missing: List<Word> }

pub type Standing =
  | not_wanted
  | covered(language: Text)
  | blocked(banned_word: Word)
  | no_listing
  | split(Gap)  // Each word is in one of the market's listings, but none has them all.
  | open(Gap)

pub fn standing(app: App, banned: [Word], phrase: Phrase, market: Market) -> Standing {
  spec target = Target { phrase, market }
  claim (result is :covered(_))
    == (phrase.market_ids.has(market.id) and target.is_covered(app.listings))

  if not phrase.market_ids.has(market.id) { return :not_wanted }
  if app.listings.first_where(it => counts_in(it, market) and covers(it, phrase)) is some(listing) {
    return :covered(listing.language)
  }

  wanted = phrase.wording.words
  if wanted.first_where(word => is_banned(word, banned)) is some(word) { return :blocked(word) }

  counting = app.listings.filter(listing => counts_in(listing, market))
  closest = counting.min_by(listing => missing_words(listing, phrase).size) else return :no_listing
  gap = Gap {
    listing_id: closest.id,
    language: closest.language,
    missing: missing_words(closest, phrase),
  }

  if wanted.all(word => counting.any(listing => listing.holds(word))) {
    :split(gap)
  } else {
    :open(gap)
  }
}

pub table label(found: Standing) -> Str {
  :not_wanted => "Not wanted"
  :covered(_) => "Covered"
  :blocked(_) => "Blocked"
  :split(_)   => "Split"
  else        => "Open"
}

pub fn detail(found: Standing) -> Text {
  match found {
    :not_wanted => ""
    :covered(language) => "by {language}"
    :blocked(word) => "by the ban on “{word}”"
    :no_listing => "no listing counts here"
    :split(_) => "between listings"
    :open(gap) => "needs {gap.missing.join(", ")}"
  }
}
