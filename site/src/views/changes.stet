// Each of an app's drafts against what's live.
import icons { Icon }
import ../rules/apps { App }
import ../rules/book { Client }
import ../rules/changes { back_to_live, changed_fields, pending, status, word_changes }
import ../rules/listings { Field, Listing }
import ./listing_dialog { BackToLiveDialog }
import ./parts { Counter, FieldLine, FieldText, StatusBadge }
import ./release { ReleasePanel }

pub view Changes(client: Client, app: App, edit unticked: List<Int>) {
  live ticked = pending(app).map(listing => listing.id).filter(id => not @unticked.has(id))

  fn set_ticked(id: Int, is_ticked: Bool) {
    @unticked.retain(other => other != id)
    if not is_ticked { @unticked.push(id) }
  }

  if app.listings.is_empty() {
    <div class="empty">"No listings yet, so there's nothing to release."</div>
    return
  }

  <div class="changes">
    <div class="stack">
      for listing in app.listings {
        <ListingChanges
          app={app}
          listing={listing}
          is_ticked={@ticked.has(listing.id)}
          on.tick={set_ticked(listing.id, value)}
        />
      }
    </div>
    <ReleasePanel client={client} app={app} ticked={@ticked}/>
  </div>
}

view ListingChanges(app: App, listing: Listing, is_ticked: Bool, on.tick: Bool) {
  <section class="panel stack listing" aria-label={listing.language} tabindex="-1">
    <header class="row">
      <h2>
        if status(listing) == :is_live {
          {listing.language}
        } else {
          <label>
            <input
              type="checkbox"
              aria-label="Release {listing.language}"
              checked={is_ticked}
              on.change={on.tick(checked)}
            />
            {listing.language}
          </label>
        }
      </h2>
      <StatusBadge status={status(listing)}/>
    </header>
    for field in changed_fields(listing) {
      <FieldChange app={app} listing={listing} field={field}/>
    }
  </section>
}

view FieldChange(app: App, listing: Listing, field: Field) {
  var is_asking = false
  live found = word_changes(listing, field)

  <div class="change">
    <div class="row">
      <h3>{field.label}</h3>
      <Counter length={listing.length_of(field)} limit={app.limits.on_field(field)}/>
      if back_to_live(listing, field) is some(draft) {
        <button
          class="ghost small end"
          aria-label="Back to live: {listing.language}, {field.name}"
          on.click={@is_asking = true}
        >
          <Icon name={icons.undo_2}/>"Back to live"
        </button>
        if @is_asking {
          <BackToLiveDialog app={app} draft={draft} field={field} on.close={@is_asking = false}/>
        }
      }
    </div>
    <dl>
      <FieldText label="Live" text={listing.live_text_of(field)}/>
      <FieldText label="Draft" text={listing.text_of(field)}/>
      if not @found.added.is_empty() {
        <FieldLine label="Added" class="words">
          for word in @found.added { <ins>{word}</ins>" " }
        </FieldLine>
      }
      if not @found.dropped.is_empty() {
        <FieldLine label="Dropped" class="words">
          for word in @found.dropped { <del>{word}</del>" " }
        </FieldLine>
      }
    </dl>
  </div>
}
