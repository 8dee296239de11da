// Each of an app's drafts against what's live.
import ../rules/apps { App }
import ../rules/book { Client }
import ../rules/changes { changed_fields, pending, status, word_changes }
import ../rules/listings { Field, Listing }
import ../rules/words
import ./parts { StatusBadge }
import ./release { ReleasePanel }
import ./strip { Counter }

pub view Changes(client: Client, app: App, edit unticked: List<Int>) {
  live ticked = pending(app).map(listing => listing.id).filter(id => not @unticked.has(id))

  fn set_ticked(id: Int, is_ticked: Bool) {
    @unticked.retain(other => other != id)
    if not is_ticked { @unticked.push(id) }
  }

  if app.listings.is_empty() {
    <div class="empty">"No listings yet, so there's nothing to release."</div>
    return
  }

  <div class="changes">
    <div class="stack">
      for listing in app.listings {
        <ListingChanges
          app={app}
          listing={listing}
          is_ticked={@ticked.has(listing.id)}
          on.tick={set_ticked(listing.id, value)}
        />
      }
    </div>
    <ReleasePanel client={client} app={app} ticked={@ticked}/>
  </div>
}

view ListingChanges(app: App, listing: Listing, is_ticked: Bool, on.tick: Bool) {
  <section class="panel stack listing" aria-label={listing.language}>
    <header class="row">
      <h2>
        if status(listing) == :is_live {
          {listing.language}
        } else {
          <label>
            <input
              type="checkbox"
              aria-label="Release {listing.language}"
              checked={is_ticked}
              on.change={on.tick(checked)}
            />
            {listing.language}
          </label>
        }
      </h2>
      <StatusBadge status={status(listing)}/>
    </header>
    for field in changed_fields(listing) {
      <FieldChange app={app} listing={listing} field={field}/>
    }
  </section>
}

view FieldChange(app: App, listing: Listing, field: Field) {
  live found = word_changes(listing, field)

  <div class="change">
    <div class="row">
      <h3>{field.label}</h3>
      <Counter length={listing.length_of(field)} limit={app.limits.on_field(field)}/>
    </div>
    <dl>
      <FieldText label="Live" text={listing.live_text_of(field)}/>
      <FieldText label="Draft" text={listing.text_of(field)}/>
      if not @found.added.is_empty() {
        <dt>"Added"</dt>
        <dd class="words">
          for word in @found.added { <ins>{word}</ins>" " }
        </dd>
      }
      if not @found.dropped.is_empty() {
        <dt>"Dropped"</dt>
        <dd class="words">
          for word in @found.dropped { <del>{word}</del>" " }
        </dd>
      }
    </dl>
  </div>
}

view FieldText(label: Str, text: Str) {
  <dt>{label}</dt>
  if text.is_empty() {
    <dd class="muted">"Nothing"</dd>
  } else {
    <dd class="text" dir="auto">
      for i, piece in words.pieces(text) key i {
        {piece.text}
        if piece.word is none { <wbr/> }
      }
    </dd>
  }
}
