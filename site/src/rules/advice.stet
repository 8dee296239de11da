// Chooses the proposals that are worth showing for a listing. The page shows no others.
import unicode
import ./apps { App }
import ./ban_list { BanList, has_no_ban }
import ./coverage { Effect, effect_of_rewording }
import ./flaws { flaws_in, is_fit_to_send, is_free_of_bans }
import ./listings { Field, Listing }
import ./packing
import ./proposals { Approach, Obstacle, are_pins_allowed, is_allowed, propose }
import ./waste
import ./words { Word, Wording }

// `listing` is the listing as it would be with a new `field`.
pub data Offer { field: Field, listing: Listing, effect: Effect, is_trade: Bool = false }

// `obstacle` says why no keyword field at all can be proposed.
pub data Advice { offers: List<Offer> = [], obstacle: Obstacle? = none }

spec fn keeps_the_rules(offer: Offer, app: App, banned: BanList) -> Bool {
  is_fit_to_send(offer.listing, offer.field, app.limits, banned)
}

// A pinned word stays in each field that has it.
spec fn keeps_the_pins(offer: Offer, before: Listing) -> Bool {
  every word in before.pinned {
    (if before.title.words.has(word) { offer.listing.title.words.has(word) })
      and (if before.subtitle.words.has(word) { offer.listing.subtitle.words.has(word) })
      and (if before.keywords.has(word) { offer.listing.keywords.has(word) })
  }
}

// Accepting an offer saves its whole listing, including the pins and the markets.
spec fn changes_only_its_field(offer: Offer, before: Listing) -> Bool {
  after = offer.listing
  match offer.field {
    :title => after == Listing { ..before, title: after.title }
    :subtitle => after == Listing { ..before, subtitle: after.subtitle }
    :keywords => after == Listing { ..before, keywords: after.keywords }
  }
}

// The preview is of the listing that would be saved, and only a trade or a ban costs a phrase.
spec fn shows_its_cost(offer: Offer, app: App, before: Listing, banned: BanList) -> Bool {
  offer.effect == coverage.effect(app, app.listings_with(offer.listing))
    and (if app.has_listing(before) and not offer.is_trade {
      every target in offer.effect.lost { not has_no_ban(target.phrase.wording.words, banned) }
    })
}

pub fn advise(app: App, listing: Listing, banned: BanList) -> Advice {
  claim every offer in result.offers { keeps_the_rules(offer, app, banned) }
  claim every offer in result.offers { keeps_the_pins(offer, listing) }
  claim every offer in result.offers { changes_only_its_field(offer, listing) }
  claim every offer in result.offers { shows_its_cost(offer, app, listing, banned) }

  // Offering nothing would keep all of those. So keywords that break a rule always get a repair,
  // unless the pinned ones alone break it.
  claim (result.obstacle is none) == are_pins_allowed(app, listing, banned)
  claim if result.obstacle is none
      and not is_allowed(listing.keywords, app.limits.keywords, banned) {
    any offer in result.offers { offer.field == :keywords }
  }

  // A trade only has to keep the pinned words, so if it's impossible, so is everything else.
  trade = keyword_offer(app, listing, banned, :trade) catch obstacle { return Advice { obstacle } }
  safe = keyword_offer(app, listing, banned, :protect) catch _ { return Advice { offers: [trade] } }

  var offers = List<Offer>()
  needs_repair = not is_allowed(listing.keywords, app.limits.keywords, banned)
  if needs_repair or safe.effect.net_points() > 0 { offers.push(safe) }
  if trade.effect.net_points() > safe.effect.net_points() { offers.push(trade) }

  // People read the other fields, so those are left alone while the keywords can do the job.
  if needs_repair or safe.effect.net_points() > 0 { return Advice { offers } }
  if wording_offer(app, listing, banned, :subtitle) is some(offer) {
    offers.push(offer)
  } else if wording_offer(app, listing, banned, :title) is some(offer) {
    offers.push(offer)
  }

  Advice { offers }
}

fn keyword_offer(app: App, before: Listing, banned: BanList, approach: Approach) -> Offer {
  claim if succeeds { keeps_the_rules(result, app, banned) }
  claim if succeeds { keeps_the_pins(result, before) }
  claim if succeeds { changes_only_its_field(result, before) }
  claim if succeeds { shows_its_cost(result, app, before, banned) }
  claim if succeeds { result.field == :keywords }
  claim if approach == :trade { succeeds == are_pins_allowed(app, before, banned) }

  listing = Listing { ..before, keywords: propose(app, before, banned, approach) }
  prove every target: coverage.Target {
    if coverage.depends_on(target, app, before) {
      every word in target.phrase.wording.words { waste.is_earning(app, before, word) }
    }
  }

  effect = effect_of_rewording(app, before, listing)
  Offer { field: :keywords, listing, effect, is_trade: approach == :trade }
}

fn wording_offer(app: App, before: Listing, banned: BanList, field: Field) -> Offer? {
  proved require field != :keywords
  claim if result is some(offer) { keeps_the_rules(offer, app, banned) }
  claim if result is some(offer) { keeps_the_pins(offer, before) }
  claim if result is some(offer) { changes_only_its_field(offer, before) }
  claim if result is some(offer) { shows_its_cost(offer, app, before, banned) }

  listing = reworded(before, field, try longer_wording(app, before, banned, field))
  Offer { field, listing, effect: effect_of_rewording(app, before, listing) }
}

fn reworded(listing: Listing, field: Field, wording: Wording) -> Listing {
  proved require field != :keywords

  if field == :title {
    Listing { ..listing, title: wording }
  } else {
    Listing { ..listing, subtitle: wording }
  }
}

// The search suggests a longer text, and this decides whether it may be offered.
fn longer_wording(app: App, before: Listing, banned: BanList, field: Field) -> Wording? {
  proved require field != :keywords
  claim if result is some(longer) {
    longer.text.char_count() <= app.limits.on_field(field)
      and is_free_of_bans(longer, banned)
      and every word in before.words_in(field) { longer.words.has(word) }
  }

  limit = app.limits.on_field(field)
  wording = try lengthened(before.text_of(field), proposals.needs(app, before, banned), limit)
  if not flaws_in(reworded(before, field, wording), field, app.limits, banned).is_empty() {
    return none
  }

  // The longer text is split afresh, so check that each old word, pinned or not, is still there.
  if not before.words_in(field).all(word => wording.words.has(word)) { return none }
  wording
}

// Puts the best words that fit at the end of the text, or returns none if none do.
fn lengthened(text: Str, needs: [packing.Need], limit: Int) -> Wording? {
  room = if text.is_empty() { limit + 1 } else { limit - text.char_count() }
  added = packing.pack(needs, room).flat_map(group => group.map(word => capitalized(word)))
  if added.is_empty() { return none }
  Wording("{text} {added.join(" ")}".trim())
}

// A word stays in lower case if its capital would read back as another word, as ı's does.
fn capitalized(word: Word) -> Text {
  var text = ""
  for char in word.chars {
    text.push_char(if text.is_empty() { unicode.title_char(char) } else { char })
  }

  if words.split(text) == [word] { text } else { word }
}
