// How a listing's draft differs from what's live.
import ./apps { App }
import ./listings { Field, Listing }

pub table Status | label: Str {
  not_live       | "Not live"
  is_live        | "Live"
  changed        | "Changed"
}

pub fn is_changed(listing: Listing, field: Field) -> Bool {
  claim result == match (listing.live_version, field) {
    (none, _) => listing.text_of(field) != ""
    (some(was), :title) => listing.title.text != was.title.text
    (some(was), :subtitle) => listing.subtitle.text != was.subtitle.text
    (some(was), :keywords) => listing.keywords.sorted() != was.keywords.sorted()
  }

  was = listing.as_live() else return not listing.text_of(field).is_empty()
  if field == :keywords { return listing.keywords.sorted() != was.keywords.sorted() }
  listing.text_of(field) != was.text_of(field)
}

pub fn status(listing: Listing) -> Status {
  if listing.live_version is none { return :not_live }
  if Field.all.any(field => is_changed(listing, field)) { :changed } else { :is_live }
}

// The listings that aren't Live, in the page's order.
pub fn pending(app: App) -> List<Listing> { app.listings.filter(it => status(it) != :is_live) }
