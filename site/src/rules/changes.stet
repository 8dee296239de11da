// How a listing's draft differs from what's live.
import ./apps { App }
import ./listings { Field, Listing }
import ./words { Word, distinct }

pub table Status | label: Str {
  not_live       | "Not live"
  is_live        | "Live"
  changed        | "Changed"
}

pub fn is_changed(listing: Listing, field: Field) -> Bool {
  claim result == match (listing.live_version, field) {
    (none, _) => listing.text_of(field) != ""
    (some(was), :title) => listing.title.text != was.title.text
    (some(was), :subtitle) => listing.subtitle.text != was.subtitle.text
    (some(was), :keywords) => listing.keywords.sorted() != was.keywords.sorted()
  }

  was = listing.as_live() else return not listing.text_of(field).is_empty()
  if field == :keywords { return listing.keywords.sorted() != was.keywords.sorted() }
  listing.text_of(field) != was.text_of(field)
}

pub fn changed_fields(listing: Listing) -> List<Field> {
  claim every field: Field { result.has(field) == is_changed(listing, field) }

  Field.all.filter(field => is_changed(listing, field))
}

// The words that a field's draft adds and drops. Each is there once, in its own field's order.
pub data WordChanges { added: List<Word>, dropped: List<Word> }

pub fn word_changes(listing: Listing, field: Field) -> WordChanges {
  now = listing.words_in(field)
  was: List<Word> = if listing.as_live() is some(it) { it.words_in(field) } else { [] }
  WordChanges {
    added: distinct(now.filter(word => not was.has(word))),
    dropped: distinct(was.filter(word => not now.has(word))),
  }
}

pub fn status(listing: Listing) -> Status {
  if listing.live_version is none { return :not_live }
  if changed_fields(listing).is_empty() { :is_live } else { :changed }
}

// The listings that aren't Live, in the page's order.
pub fn pending(app: App) -> List<Listing> { app.listings.filter(it => status(it) != :is_live) }

// The draft with one live field put back, or none if nothing is live.
pub fn back_to_live(listing: Listing, field: Field) -> Listing? {
  claim match listing.live_version {
    none => result is none
    some(was) => result == match field {
      :title => Listing { ..listing, title: was.title }
      :subtitle => Listing { ..listing, subtitle: was.subtitle }
      :keywords => Listing { ..listing, keywords: was.keywords }
    }
  }

  claim if result is some(after) { not is_changed(after, field) }

  version = try listing.live_version
  var after = copy listing
  match field {
    :title => after.title = version.title
    :subtitle => after.subtitle = version.subtitle
    :keywords => after.keywords = version.keywords
  }

  after
}
