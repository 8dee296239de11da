// The bulk cleanup, which sweeps wasted words out of all of an app's keyword fields.
import ./apps { App }
import ./coverage { covers, is_wanted_of }
import ./listings { Listing }
import ./waste { Verdict, is_helping, verdict }
import ./words { Word, distinct, is_banned }

// The kinds of waste to sweep out.
pub data Sweep {
  banned: Bool = true,
  repeated: Bool = true,
  unused: Bool = true,
  stranded: Bool = false,
}

fn Sweep.takes(self, kind: Verdict) -> Bool {
  match kind {
    :earning | :backup => false
    :stranded => @stranded
    :unused => @unused
    :repeated => @repeated
    :banned => @banned
  }
}

pub fn cleaned(app: App, banned: [Word], sweep: Sweep) -> List<Listing> {
  claim result.size == app.listings.size

  // Only keywords change, and every pinned word survives.
  claim every i, before in app.listings {
    result[i] == Listing { ..before, keywords: result[i].keywords }
  }

  claim every i, before in app.listings {
    every word in before.pinned {
      if before.keywords.has(word) { result[i].keywords.has(word) }
    }
  }

  app.listings.map(listing => cleaned_listing(app, listing, banned, sweep))
}

fn cleaned_listing(app: App, listing: Listing, banned: [Word], sweep: Sweep) -> Listing {
  claim every word in listing.pinned {
    if listing.keywords.has(word) { result.keywords.has(word) }
  }

  claim every word in result.keywords { listing.keywords.has(word) }
  claim every word in result.keywords {
    if sweep.banned and is_banned(word, banned) { listing.pinned.has(word) }
  }

  // A cleanup never costs a phrase, unless that has a banned word in it.
  claim every phrase in app.phrases {
    is_allowed = every word in phrase.wording.words { not is_banned(word, banned) }
    if is_allowed and is_wanted_of(listing, app, phrase) and covers(listing, phrase) {
      covers(result, phrase)
    }
  }

  candidates = if sweep.repeated { distinct(listing.keywords) } else { listing.keywords }
  keywords = candidates.filter(word => {
    listing.pinned.has(word)
      or not sweep.takes(verdict(app, listing, banned, word, listing.shows(word)))
  })

  prove every word in listing.keywords {
    if is_helping(app, listing, word) and not is_banned(word, banned) and not listing.shows(word) {
      keywords.has(word)
    }
  }

  Listing { ..listing, keywords }
}
