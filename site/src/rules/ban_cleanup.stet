// Clean up banned words, which takes them out of every draft field of all of a client's apps.
import ./apps { App, Phrase }
import ./ban_list { BanList, has_no_ban, is_banned }
import ./book { Book, Client }
import ./coverage { Effect, counts_in, covers }
import ./listings { Field, Listing }
import ./punctuation { without_word }
import ./words { Word, Wording, distinct }

// A ban doesn't overrule a pin, since pinned words survive every bulk cleanup.
fn goes(word: Word, listing: Listing, banned: BanList) -> Bool {
  is_banned(word, banned) and not listing.pinned.has(word)
}

// Takes the words out one at a time, so that the punctuation is tidied as by Remove word.
fn cleaned_wording(wording: Wording, listing: Listing, banned: BanList) -> Wording {
  claim result.words == wording.words.filter(word => not goes(word, listing, banned))
  claim if result.words.size == wording.words.size { result == wording }

  var left = copy wording, kept = 0
  for at, word in wording.words {
    invariant kept == wording.words[..at].filter(it => not goes(it, listing, banned)).size
    invariant left.words
      == wording.words[..at].filter(it => not goes(it, listing, banned)) + wording.words[at..]

    if goes(word, listing, banned) { left = without_word(left, kept) } else { kept += 1 }
  }

  left
}

// Each draft field has its pinned words and those that aren't banned, in their order. The pins, the
// markets and the live version are as they were.
spec fn is_cleaned(before: Listing, after: Listing, banned: BanList) -> Bool {
  after == Listing {
    ..before,
    title: after.title,
    subtitle: after.subtitle,
    keywords: after.keywords,
  }
    and every field: Field {
      after.words_in(field) == before.words_in(field)
        .filter(word => before.pinned.has(word) or not is_banned(word, banned))
    }
}

fn cleaned_listing(listing: Listing, banned: BanList) -> Listing {
  claim is_cleaned(listing, result, banned)
  claim every phrase: Phrase {
    if has_no_ban(phrase.wording.words, banned) and covers(listing, phrase) {
      covers(result, phrase)
    }
  }

  // In each field, the words that don't go are those that are pinned or aren't banned.
  proof same_words_stay(listing.title.words, listing, banned)
  proof same_words_stay(listing.subtitle.words, listing, banned)
  proof same_words_stay(listing.keywords, listing, banned)
  Listing {
    ..listing,
    title: cleaned_wording(listing.title, listing, banned),
    subtitle: cleaned_wording(listing.subtitle, listing, banned),
    keywords: listing.keywords.filter(word => not goes(word, listing, banned)),
  }
}

proof fn same_words_stay(all: [Word], listing: Listing, banned: BanList) {
  claim all.filter(word => not goes(word, listing, banned))
    == all.filter(word => listing.pinned.has(word) or not is_banned(word, banned))
}

fn cleaned_app(app: App, banned: BanList) -> App {
  // It costs no market a phrase, unless that has a banned word.
  claim every target in coverage.effect(app, result.listings).lost {
    not has_no_ban(target.phrase.wording.words, banned)
  }

  after = app.listings.map(listing => cleaned_listing(listing, banned))
  prove every target in coverage.effect(app, after).lost {
    every i, before in app.listings {
      if counts_in(before, target.market) { not covers(after[i], target.phrase) }
    }
  }

  App { ..app, listings: after }
}

pub fn cleaned(client: Client) -> Client {
  claim result == Client { ..client, apps: result.apps } and result.apps.size == client.apps.size
  claim every i, app in client.apps {
    after = result.apps[i].listings
    result.apps[i] == App { ..app, listings: after }
      and after.size == app.listings.size
      and every j, before in app.listings { is_cleaned(before, after[j], client.banned) }
  }

  // No listing gains a word, or loses one that's pinned or isn't banned.
  claim every i, app in client.apps {
    every j, before in app.listings {
      every word: Word {
        (was, now) = (before.holds(word), result.apps[i].listings[j].holds(word))
        now == was or (was and is_banned(word, client.banned) and not before.pinned.has(word))
      }
    }
  }

  Client { ..client, apps: client.apps.map(app => cleaned_app(app, client.banned)) }
}

// `previewed` is the client as it was when the preview was drawn. If another tab has changed it
// since, nothing is done, as the preview may no longer be true. Returns whether it was unchanged.
pub fn confirm(edit book: Book, previewed: Client) -> Bool {
  claim result == (old book.clients).has(previewed)
  claim if (old book.clients).has(previewed) { book.clients.has(cleaned(previewed)) }
  claim book.clients.size == (old book.clients).size and every i, was in old book.clients {
    book.clients[i] == was or (was == previewed and book.clients[i] == cleaned(previewed))
  }

  at = book.clients.find(previewed) else return false
  book.clients[at] = cleaned(previewed)
  true
}

// How many words would go, counting each copy.
pub fn word_count(client: Client) -> Int {
  client.apps.sum(app => app.listings.sum(listing => Field.all.sum(field => {
    listing.words_in(field).count(word => goes(word, listing, client.banned))
  })))
}

pub data CleanedField {
  listing_id: Int,
  language: Text,
  field: Field,
  before: Text,
  after: Text,
  removed: List<Word>,
}

// What the cleanup would do to one app.
pub data AppPreview { key id: Int, name: Text, changes: List<CleanedField>, effect: Effect }

spec fn differs(field: Field, before: Listing, after: Listing) -> Bool {
  before.text_of(field) != after.text_of(field)
}

spec fn shows(change: CleanedField, field: Field, before: Listing, after: Listing) -> Bool {
  change.listing_id == before.id
    and change.language == before.language
    and change.field == field
    and change.before == before.text_of(field)
    and change.after == after.text_of(field)
}

// They have each field that differs, and no other.
spec fn are_the_changes(changes: [CleanedField], listings: [Listing], after: [Listing]) -> Bool {
  listings.size <= after.size
    and (every i, before in listings {
      every field: Field {
        if differs(field, before, after[i]) {
          any it in changes { shows(it, field, before, after[i]) }
        }
      }
    })
    and every it in changes {
      any i, before in listings {
        differs(it.field, before, after[i]) and shows(it, it.field, before, after[i])
      }
    }
}

spec fn is_exact(shown: AppPreview, app: App, after: [Listing]) -> Bool {
  shown.id == app.id
    and shown.name == app.name
    and are_the_changes(shown.changes, app.listings, after)
    and shown.effect == coverage.effect(app, after)
}

// Each app that changes is shown, and nothing else is.
spec fn is_exact_for_all(shown: [AppPreview], apps: [App], after: [App]) -> Bool {
  apps.size <= after.size
    and (every i, app in apps {
      after[i] == app or any it in shown { is_exact(it, app, after[i].listings) }
    })
    and every it in shown {
      any i, app in apps { after[i] != app and is_exact(it, app, after[i].listings) }
    }
}

pub fn preview(client: Client) -> List<AppPreview> {
  claim is_exact_for_all(result, client.apps, cleaned(client).apps)

  after = cleaned(client).apps
  var shown = List<AppPreview>()
  for at, app in client.apps {
    invariant is_exact_for_all(shown, client.apps[..at], after)

    if after[at] != app { shown.push(app_preview(app, after[at].listings)) }
  }

  shown
}

fn app_preview(app: App, after: [Listing]) -> AppPreview {
  proved require after.size == app.listings.size
  claim is_exact(result, app, after)

  changes = changes_to(app.listings, after)
  AppPreview { id: app.id, name: app.name, changes, effect: coverage.effect(app, after) }
}

fn changes_to(listings: [Listing], after: [Listing]) -> List<CleanedField> {
  proved require after.size == listings.size
  claim are_the_changes(result, listings, after)

  var changes = List<CleanedField>()
  for at, before in listings { changes += field_changes(before, after[at]) }

  changes
}

fn field_changes(before: Listing, after: Listing) -> List<CleanedField> {
  claim every it in result {
    differs(it.field, before, after) and shows(it, it.field, before, after)
  }

  claim every field: Field {
    if differs(field, before, after) {
      any it in result { shows(it, field, before, after) }
    }
  }

  Field.all
    .filter(field => before.text_of(field) != after.text_of(field))
    .map(field => CleanedField {
      listing_id: before.id,
      language: before.language,
      field,
      before: before.text_of(field),
      after: after.text_of(field),
      removed: before.words_in(field).filter(word => not after.holds(word)),
    })
}

// A banned word that stays in a listing, because it's pinned there.
pub data Spared { word: Word, app_name: Text, language: Text }

pub fn spared(client: Client) -> List<Spared> {
  client.apps.flat_map(app => app.listings.flat_map(listing => {
    distinct(listing.pinned)
      .filter(word => listing.holds(word) and is_banned(word, client.banned))
      .map(word => Spared { word, app_name: app.name, language: listing.language })
  }))
}
