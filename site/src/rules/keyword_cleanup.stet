// Clean up all, which sweeps wasted words out of all of an app's keyword fields.
import ./apps { App }
import ./ban_list { BanList, has_no_ban, is_banned }
import ./coverage { counts_in, covers, is_wanted_of }
import ./listings { Listing }
import ./waste { Verdict, is_helping, verdict }
import ./words { distinct }

// The kinds of waste to sweep out.
pub data Sweep {
  banned: Bool = true,
  repeated: Bool = true,
  unused: Bool = true,
  stranded: Bool = false,
}

fn Sweep.takes(self, kind: Verdict) -> Bool {
  match kind {
    :earning | :backup => false
    :stranded => @stranded
    :unused => @unused
    :repeated => @repeated
    :banned => @banned
  }
}

// A listing still covers each phrase that's wanted where it counts, unless that has a banned word.
spec fn keeps_its_phrases(app: App, before: Listing, after: Listing, banned: BanList) -> Bool {
  every phrase in app.phrases {
    is_wanted = has_no_ban(phrase.wording.words, banned) and is_wanted_of(before, app, phrase)
    if is_wanted and covers(before, phrase) { covers(after, phrase) }
  }
}

// Until it has one, all of a listing's words look unused, and a cleanup would empty its keywords.
pub fn has_wanted_phrase(app: App, listing: Listing) -> Bool {
  app.phrases.any(phrase => is_wanted_of(listing, app, phrase))
}

// A listing that no phrase is wanted of still holds each of its words, unless that's banned.
spec fn spares_an_untracked_listing(
  app: App,
  before: Listing,
  after: Listing,
  banned: BanList,
) -> Bool {
  if every phrase in app.phrases { not is_wanted_of(before, app, phrase) } {
    every word in before.keywords { after.holds(word) or is_banned(word, banned) }
  }
}

pub fn cleaned(app: App, banned: BanList, sweep: Sweep) -> List<Listing> {
  claim result.size == app.listings.size

  // Only keywords change, and every pinned word survives.
  claim every i, before in app.listings {
    result[i] == Listing { ..before, keywords: result[i].keywords }
  }

  claim every i, before in app.listings {
    every word in before.pinned {
      if before.keywords.has(word) { result[i].keywords.has(word) }
    }
  }

  // No word is added, and a banned one stays only if it's pinned or bans aren't being swept.
  claim every i, before in app.listings {
    every word in result[i].keywords {
      before.keywords.has(word)
        and (if sweep.banned and is_banned(word, banned) { before.pinned.has(word) })
    }
  }

  claim every i, before in app.listings { keeps_its_phrases(app, before, result[i], banned) }
  claim every i, before in app.listings {
    spares_an_untracked_listing(app, before, result[i], banned)
  }

  // Each listing is cleaned by itself, so this says that together they cost no market a phrase.
  claim every target in coverage.effect(app, result).lost {
    not has_no_ban(target.phrase.wording.words, banned)
  }

  after = app.listings.map(listing => cleaned_listing(app, listing, banned, sweep))

  // A market only loses a phrase if each listing that covered it there does.
  prove every target in coverage.effect(app, after).lost {
    every i, before in app.listings {
      if counts_in(before, target.market) and covers(before, target.phrase) {
        is_wanted_of(before, app, target.phrase) and not covers(after[i], target.phrase)
      }
    }
  }

  after
}

fn cleaned_listing(app: App, listing: Listing, banned: BanList, sweep: Sweep) -> Listing {
  claim every word in listing.pinned {
    if listing.keywords.has(word) { result.keywords.has(word) }
  }

  claim every word in result.keywords { listing.keywords.has(word) }
  claim every word in result.keywords {
    if sweep.banned and is_banned(word, banned) { listing.pinned.has(word) }
  }

  claim keeps_its_phrases(app, listing, result, banned)
  claim spares_an_untracked_listing(app, listing, result, banned)

  kinds = if has_wanted_phrase(app, listing) {
    sweep
  } else {
    Sweep { ..sweep, unused: false, stranded: false }
  }

  candidates = if sweep.repeated { distinct(listing.keywords) } else { listing.keywords }
  keywords = candidates.filter(word => {
    listing.pinned.has(word)
      or not kinds.takes(verdict(app, listing, banned, word, listing.shows(word)))
  })

  prove every word in listing.keywords {
    if is_helping(app, listing, word) and not is_banned(word, banned) and not listing.shows(word) {
      keywords.has(word)
    }
  }

  Listing { ..listing, keywords }
}
