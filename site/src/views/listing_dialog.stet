// Adds a listing or edits its draft, with a preview while it's typed, or records what's live.
import unicode
import widgets/toasts
import ../desk
import ../rules/apps { App }
import ../rules/book { Client }
import ../rules/coverage
import ../rules/flaws { banned_whole_words }
import ../rules/listings { Field, Listing, read_version }
import ../rules/words { Wording }
import ./effects { EffectPreview }
import ./forms { Follow, MarketPicker, is_same_name, new_id }
import ./frames { FormDialog }
import ./parts { Counter }

// `saved` is none for a new listing.
pub view ListingDialog(client: Client, app: App, saved: Listing?, on.saved: Int, on.close) {
  var id = saved?.id else new_id()
  live start = saved else new_listing(app, @id)
  var language: Text = @start.language
  var title = @start.text_of(:title)
  var subtitle = @start.text_of(:subtitle)
  var keywords = @start.text_of(:keywords)
  var market_ids: List<Int> = @start.market_ids
  var is_deleting = false

  live draft = Listing {
    ..@start.with_fields(read_version(@title, @subtitle, @keywords)),
    language: unicode.trim(@language),
    market_ids: @market_ids,
  }

  live is_taken = app.listings.any(it => it.id != @id and is_same_name(it.language, @language))

  fn save() {
    desk.save_listing(app.id, @draft.without_lost_pins())
    on.saved(@id)
    on.close()
  }

  if saved is some(listing) {
    <Follow field={edit @language} saved={listing.language}/>
    <Follow field={edit @title} saved={listing.title.text}/>
    <Follow field={edit @subtitle} saved={listing.subtitle.text}/>
    <Follow field={edit @keywords} saved={listing.text_of(:keywords)}/>
    <Follow field={edit @market_ids} saved={listing.market_ids}/>
  }
  if @is_deleting {
    <DeleteListing app={app} id={@id} on.close={@is_deleting = false}/>
    return
  }

  <FormDialog
    title={if saved is none { "Add a listing" } else { "Edit the listing" }}
    can_save={not @draft.language.is_empty() and not @is_taken}
    can_delete={saved is not none}
    on.save={save()}
    on.delete={@is_deleting = true}
    on.close={on.close()}
  >
    <label>"Language" <input placeholder="English (US)" value={edit @language}/></label>
    if @is_taken {
      <p class="alert warning">"This app already has a listing in that language."</p>
    }
    <FieldInputs
      client={client}
      app={app}
      typed={@draft}
      title={edit @title}
      subtitle={edit @subtitle}
      keywords={edit @keywords}
    />
    <MarketPicker label="Counts in" markets={app.markets} ids={edit @market_ids}/>
    <DraftPreview app={app} draft={@draft}/>
  </FormDialog>
}

// `draft` is the listing with its live `field` put back.
pub view BackToLiveDialog(app: App, draft: Listing, field: Field, on.close) {
  fn save() {
    toasts.show("Put the live {field.name} back in {draft.language}.")
    desk.save_listing(app.id, draft.without_lost_pins())
    on.close()
  }

  <FormDialog
    title="Put the live {field.name} back in {draft.language}?"
    can_save
    save_label="Put it back"
    on.save={save()}
    on.close={on.close()}
  >
    <p class="muted">"This changes the draft. Here is what it does to the drafts' coverage."</p>
    <DraftPreview app={app} draft={draft}/>
  </FormDialog>
}

view DraftPreview(app: App, draft: Listing) {
  if not draft.lost_pins().is_empty() {
    <p class="alert warning">"This removes what you pinned: {draft.lost_pins().join(", ")}."</p>
  }
  <EffectPreview effect={coverage.effect(app, app.listings_with(draft))}/>
}

fn new_listing(app: App, id: Int) -> Listing {
  Listing {
    id,
    language: "",
    title: Wording(app.name),
    subtitle: Wording(""),
    keywords: [],
    // An app's first listing is the one that every market falls back on.
    market_ids: if app.listings.is_empty() { app.markets.map(market => market.id) } else { [] },
  }
}

pub view LiveDialog(client: Client, app: App, listing: Listing, on.close) {
  var title = listing.live_text_of(:title)
  var subtitle = listing.live_text_of(:subtitle)
  var keywords = listing.live_text_of(:keywords)
  live version = read_version(@title, @subtitle, @keywords)

  fn save() {
    desk.save_live(app.id, listing.id, @version)
    on.close()
  }

  <Follow field={edit @title} saved={listing.live_text_of(:title)}/>
  <Follow field={edit @subtitle} saved={listing.live_text_of(:subtitle)}/>
  <Follow field={edit @keywords} saved={listing.live_text_of(:keywords)}/>
  <FormDialog
    title="What's live in {listing.language}"
    can_save
    on.save={save()}
    on.close={on.close()}
  >
    <p class="muted">"Type the fields as they are in the store. The draft stays as it is."</p>
    <FieldInputs
      client={client}
      app={app}
      typed={listing.with_fields(@version)}
      title={edit @title}
      subtitle={edit @subtitle}
      keywords={edit @keywords}
    />
  </FormDialog>
}

// `typed` has the three fields as they would be saved.
view FieldInputs(
  client: Client,
  app: App,
  typed: Listing,
  edit title: Text,
  edit subtitle: Text,
  edit keywords: Text,
) {
  <div class="columns">
    <label>
      "Title"
      <input aria-label="Title" dir="auto" value={edit @title}/>
      <FieldNote client={client} app={app} listing={typed} field={:title}/>
    </label>
    <label>
      "Subtitle"
      <input aria-label="Subtitle" dir="auto" value={edit @subtitle}/>
      <FieldNote client={client} app={app} listing={typed} field={:subtitle}/>
    </label>
  </div>
  <label>
    <span>
      "Keywords " <span class="muted">"(saved as single words, with only commas between)"</span>
    </span>
    <textarea aria-label="Keywords" class="letters" dir="auto" value={edit @keywords}></textarea>
    <FieldNote client={client} app={app} listing={typed} field={:keywords}/>
  </label>
}

view FieldNote(client: Client, app: App, listing: Listing, field: Field) {
  live banned = banned_whole_words(listing, field, client.banned)

  <small>
    <Counter length={listing.length_of(field)} limit={app.limits.on_field(field)}/>
    if not @banned.is_empty() { <b class="danger">" · Banned: {@banned.join(", ")}"</b> }
  </small>
}

view DeleteListing(app: App, id: Int, on.close) {
  fn delete() {
    desk.delete_listing(app.id, id)
    toasts.show("Deleted the listing. Undo brings it back.")
    on.close()
  }

  <FormDialog
    title="Delete this listing?"
    can_save
    save_label="Delete listing"
    on.save={delete()}
    on.close={on.close()}
  >
    if app.listing(id)?.live_version is not none {
      <p class="alert warning">"This deletes both its draft and its live version."</p>
    }
    <EffectPreview effect={coverage.effect(app, app.listings.filter(it => it.id != id))}/>
  </FormDialog>
}
