// The cleanup that takes a client's banned words out of every draft field of all of its apps.
import ./apps { App }
import ./book { Book, Client }
import ./coverage { Effect }
import ./listings { Field, Listing }
import ./words { Word, Wording, distinct, is_banned }

// A ban doesn't overrule a pin, since pinned words survive every bulk cleanup.
fn goes(word: Word, listing: Listing, banned: [Word]) -> Bool {
  is_banned(word, banned) and not listing.pinned.has(word)
}

// Takes the words out one at a time, so that the punctuation is tidied as by Remove word.
fn cleaned_wording(wording: Wording, listing: Listing, banned: [Word]) -> Wording {
  var left = copy wording, kept = 0
  for word in wording.words {
    if goes(word, listing, banned) { left = left.without(kept) } else { kept += 1 }
  }

  left
}

fn cleaned_listing(listing: Listing, banned: [Word]) -> Listing {
  Listing {
    ..listing,
    title: cleaned_wording(listing.title, listing, banned),
    subtitle: cleaned_wording(listing.subtitle, listing, banned),
    keywords: listing.keywords.filter(word => not goes(word, listing, banned)),
  }
}

fn cleaned_app(app: App, banned: [Word]) -> App {
  App { ..app, listings: app.listings.map(listing => cleaned_listing(listing, banned)) }
}

pub fn cleaned(client: Client) -> Client {
  Client { ..client, apps: client.apps.map(app => cleaned_app(app, client.banned)) }
}

// `previewed` is the client as it was when the preview was drawn. If another tab has changed it
// since, nothing is done, as the preview may no longer be true.
pub fn confirm(edit book: Book, previewed: Client) {
  if book.clients.find(previewed) is some(at) { book.clients[at] = cleaned(previewed) }
}

// How many words would go, counting each copy.
pub fn word_count(client: Client) -> Int {
  client.apps.sum(app => app.listings.sum(listing => Field.all.sum(field => {
    listing.words_in(field).count(word => goes(word, listing, client.banned))
  })))
}

pub data FieldChange {
  listing_id: Int,
  language: Text,
  field: Field,
  before: Text,
  after: Text,
  removed: List<Word>,
}

// What the cleanup would do to one app.
pub data AppPreview { key id: Int, name: Text, changes: List<FieldChange>, effect: Effect }

// Leaves out the apps that wouldn't change.
pub fn preview(client: Client) -> List<AppPreview> {
  client.apps.filter_map(app => app_preview(app, cleaned_app(app, client.banned).listings))
}

fn app_preview(app: App, after: [Listing]) -> AppPreview? {
  var changes = List<FieldChange>()
  for i, before in app.listings { changes += field_changes(before, after[i]) }
  if changes.is_empty() { return none }
  AppPreview { id: app.id, name: app.name, changes, effect: coverage.effect(app, after) }
}

fn field_changes(before: Listing, after: Listing) -> List<FieldChange> {
  Field.all
    .filter(field => before.words_in(field) != after.words_in(field))
    .map(field => FieldChange {
      listing_id: before.id,
      language: before.language,
      field,
      before: before.text_of(field),
      after: after.text_of(field),
      removed: before.words_in(field).filter(word => not after.holds(word)),
    })
}

// A banned word that stays in a listing, because it's pinned there.
pub data Spared { word: Word, app_name: Text, language: Text }

pub fn spared(client: Client) -> List<Spared> {
  client.apps.flat_map(app => app.listings.flat_map(listing => {
    distinct(listing.pinned)
      .filter(word => listing.holds(word) and is_banned(word, client.banned))
      .map(word => Spared { word, app_name: app.name, language: listing.language })
  }))
}
