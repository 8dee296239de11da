// An app's listings, one at a time.
import icons { Icon }
import ../rules/apps { App }
import ../rules/book { Client }
import ../rules/flaws { fields_to_fix }
import ./listing_fields { ListingFields }
import ./offers { Offers }
import ./listing_phrases { ListingPhrases }
import ./keyword_cleanup_dialog { KeywordCleanupDialog }
import ./listing_dialog { ListingDialog }

pub view Workbench(client: Client, app: App, edit listing_id: Int?) {
  var is_adding = false
  var is_cleaning = false
  live shown = app.listings.first_where(it => it.id == @listing_id) else app.listings.first()

  <div class="row languages" role="group" aria-label="Languages">
    for listing in app.listings {
      needs_fixing = fields_to_fix(listing, app.limits, client.banned) > 0
      <button
        aria-pressed={listing.id == @shown?.id}
        data-tip={if needs_fixing { "Has a field to fix" }}
        on.click={@listing_id = listing.id}
      >
        {listing.language}
        if needs_fixing { <span class="flag"></span> }
      </button>
    }
    <button class="ghost" on.click={@is_adding = true}>
      <Icon name={icons.plus}/>"Add listing"
    </button>
    <button class="end" disabled={app.listings.is_empty()} on.click={@is_cleaning = true}>
      <Icon name={icons.brush_cleaning}/>"Clean up all"
    </button>
  </div>
  if @is_adding {
    <ListingDialog
      key={app.id}
      client={client}
      app={app}
      saved={none}
      on.saved={@listing_id = value}
      on.close={@is_adding = false}
    />
  }
  if @is_cleaning {
    <KeywordCleanupDialog client={client} app={app} on.close={@is_cleaning = false}/>
  }
  if @shown is some(listing) {
    <div class="bench">
      <ListingFields key={listing.id} client={client} app={app} listing={listing}/>
      <Offers client={client} app={app} listing={listing}/>
      <ListingPhrases app={app} listing={listing} banned={client.banned}/>
    </div>
  } else {
    <div class="empty">
      "No listings yet. Add one for each language that the app has in the store."
    </div>
  }
}
