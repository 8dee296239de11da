// The spreadsheet that asks a client to make a release.
import csv
import ./apps { App }
import ./ban_list { BanList }
import ./changes { changed_fields, is_changed, word_changes }
import ./coverage { Target }
import ./flaws { Flaw, flaws_in, is_fit_to_send, is_true_of }
import ./listings { Field, Limits, Listing }
import ./releases { preview }
import ./report { byte_order_mark }

// A field that the sheet asks for.
pub data Request { listing: Listing, field: Field }

fn requests(app: App, ticked: [Int]) -> List<Request> {
  claim every it in result {
    app.listings.has(it.listing) and ticked.has(it.listing.id) and is_changed(it.listing, it.field)
  }

  claim every listing in app.listings {
    every field: Field {
      if ticked.has(listing.id) and is_changed(listing, field) {
        result.has(Request { listing, field })
      }
    }
  }

  app.listings
    .filter(listing => ticked.has(listing.id))
    .flat_map(listing => changed_fields(listing).map(field => Request { listing, field }))
}

// A reason to refuse the sheet.
pub data Fault { request: Request, flaws: List<Flaw> }

pub fn faults(app: App, banned: BanList, ticked: [Int]) -> List<Fault> {
  claim if result.is_empty() {
    every it in requests(app, ticked) { is_fit_to_send(it.listing, it.field, app.limits, banned) }
  }

  // Only a field that the sheet would list can stop it, and only for a true reason.
  claim every fault in result { requests(app, ticked).has(fault.request) }
  claim every fault in result {
    not fault.flaws.is_empty() and every flaw in fault.flaws {
      is_true_of(flaw, fault.request.listing, fault.request.field, app.limits, banned)
    }
  }

  requests(app, ticked)
    .map(it => Fault { request: it, flaws: flaws_in(it.listing, it.field, app.limits, banned) })
    .filter(fault => not fault.flaws.is_empty())
}

// Returns none if the sheet is refused.
pub fn sheet_csv(app: App, banned: BanList, ticked: [Int]) -> Text? {
  claim (result is none) == not faults(app, banned, ticked).is_empty()
  claim if result is not none {
    every listing in app.listings {
      every field: Field {
        if ticked.has(listing.id) and is_changed(listing, field) {
          is_fit_to_send(listing, field, app.limits, banned)
        }
      }
    }
  }

  if not faults(app, banned, ticked).is_empty() { return none }

  // As :words, a title such as "1-2-3" isn't read as a date.
  var writer = csv.Writer.for_people(',', List.filled(headings.size, csv.ColumnFormat.words))
  writer.write_row(headings)
  for request in requests(app, ticked) { writer.write_row(request.cells(app.limits)) }

  release = preview(app, ticked)
  writer.write_row([])
  writer.write_row(["Change", "Phrase", "Market", "Points"])
  for target in release.effect.lost { writer.write_row(phrase_cells("Lost", target)) }
  for target in release.effect.gained { writer.write_row(phrase_cells("Gained", target)) }

  writer.write_row([])
  writer.write_row(["Points live", "{release.points_before()}"])
  writer.write_row(["Points after the release", "{release.points_after()}"])
  "{byte_order_mark}{writer.take_text()}"
}

const headings: List<Text> = [
  "Listing", "Field", "Live", "New", "Characters", "Limit", "Added", "Dropped",
]

fn Request.cells(self, limits: Limits) -> List<Text> {
  found = word_changes(@listing, @field)
  [
    @listing.language,
    @field.label,
    @listing.live_text_of(@field),
    @listing.text_of(@field),
    "{@listing.length_of(@field)}",
    "{limits.on_field(@field)}",
    found.added.join(" "),
    found.dropped.join(" "),
  ]
}

fn phrase_cells(change: Str, target: Target) -> List<Text> {
  [change, target.phrase.wording.text, target.market.name, "{target.phrase.score}"]
}
