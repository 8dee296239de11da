// The spreadsheet that asks a client to make a release.
import csv
import ./advice { Flaw, flaws, is_fit_to_send }
import ./apps { App }
import ./ban_list { BanList, banned_in, is_banned }
import ./changes { changed_fields, is_changed, word_changes }
import ./coverage { Target }
import ./listings { Field, Limits, Listing }
import ./releases { preview }
import ./report { byte_order_mark }
import ./words { Word, distinct }

// A field that the sheet asks for.
pub data Request { listing: Listing, field: Field }

fn requests(app: App, ticked: [Int]) -> List<Request> {
  claim every it in result {
    app.listings.has(it.listing) and ticked.has(it.listing.id) and is_changed(it.listing, it.field)
  }

  claim every listing in app.listings {
    every field: Field {
      if ticked.has(listing.id) and is_changed(listing, field) {
        result.has(Request { listing, field })
      }
    }
  }

  app.listings
    .filter(listing => ticked.has(listing.id))
    .flat_map(listing => changed_fields(listing).map(field => Request { listing, field }))
}

spec fn is_true_of(flaw: Flaw, request: Request, limits: Limits, banned: BanList) -> Bool {
  (listing, field) = (request.listing, request.field)
  match flaw {
    :over(extra) => extra > 0 and listing.length_of(field) == limits.on_field(field) + extra
    :banned_words(caught) => not caught.is_empty() and match field {
      :title => caught == banned_in(listing.title, banned)
      :subtitle => caught == banned_in(listing.subtitle, banned)
      :keywords => every word in caught { listing.keywords.has(word) and is_banned(word, banned) }
    }
  }
}

fn Request.flaws(self, limits: Limits, banned: BanList) -> List<Flaw> {
  claim every flaw in result { is_true_of(flaw, self, limits, banned) }
  claim if result.is_empty() { is_fit_to_send(@listing, @field, limits, banned) }

  match @field {
    :title => flaws(@listing.title, limits.title, banned)
    :subtitle => flaws(@listing.subtitle, limits.subtitle, banned)
    :keywords => keyword_flaws(@listing.keywords, limits.keywords, banned)
  }
}

fn keyword_flaws(keywords: [Word], limit: Int, banned: BanList) -> List<Flaw> {
  caught = distinct(keywords.filter(word => is_banned(word, banned)))
  length = listings.keyword_length(keywords)
  var found = List<Flaw>()
  if not caught.is_empty() { found.push(:banned_words(caught)) }
  if length > limit { found.push(:over(length - limit)) }
  found
}

// A reason to refuse the sheet.
pub data Fault { request: Request, flaws: List<Flaw> }

pub fn faults(app: App, banned: BanList, ticked: [Int]) -> List<Fault> {
  claim if result.is_empty() {
    every it in requests(app, ticked) { is_fit_to_send(it.listing, it.field, app.limits, banned) }
  }

  // Only a field that the sheet would list can stop it, and only for a true reason.
  claim every fault in result { requests(app, ticked).has(fault.request) }
  claim every fault in result {
    not fault.flaws.is_empty()
      and every flaw in fault.flaws { is_true_of(flaw, fault.request, app.limits, banned) }
  }

  requests(app, ticked)
    .map(request => Fault { request, flaws: request.flaws(app.limits, banned) })
    .filter(fault => not fault.flaws.is_empty())
}

// Returns none if the sheet is refused.
pub fn sheet_csv(app: App, banned: BanList, ticked: [Int]) -> Text? {
  claim (result is none) == not faults(app, banned, ticked).is_empty()
  claim if result is not none {
    every listing in app.listings {
      every field: Field {
        if ticked.has(listing.id) and is_changed(listing, field) {
          is_fit_to_send(listing, field, app.limits, banned)
        }
      }
    }
  }

  if not faults(app, banned, ticked).is_empty() { return none }

  // As :words, a title such as "1-2-3" isn't read as a date.
  var writer = csv.Writer.for_people(',', List.filled(headings.size, csv.ColumnFormat.words))
  writer.write_row(headings)
  for request in requests(app, ticked) { writer.write_row(request.cells(app.limits)) }

  release = preview(app, ticked)
  writer.write_row([])
  writer.write_row(["Change", "Phrase", "Market", "Points"])
  for target in release.effect.lost { writer.write_row(phrase_cells("Lost", target)) }
  for target in release.effect.gained { writer.write_row(phrase_cells("Gained", target)) }

  writer.write_row([])
  writer.write_row(["Points live", "{release.points_before()}"])
  writer.write_row(["Points after the release", "{release.points_after()}"])
  "{byte_order_mark}{writer.take_text()}"
}

const headings: List<Text> = [
  "Listing", "Field", "Live", "New", "Characters", "Limit", "Added", "Dropped",
]

fn Request.cells(self, limits: Limits) -> List<Text> {
  found = word_changes(@listing, @field)
  [
    @listing.language,
    @field.label,
    @listing.live_text_of(@field),
    @listing.text_of(@field),
    "{@listing.length_of(@field)}",
    "{limits.on_field(@field)}",
    found.added.join(" "),
    found.dropped.join(" "),
  ]
}

fn phrase_cells(change: Str, target: Target) -> List<Text> {
  [change, target.phrase.wording.text, target.market.name, "{target.phrase.score}"]
}
