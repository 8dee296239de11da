// One listing's three fields, with every word colored by its verdict.
import icons { Icon }
import widgets/toasts
import ../rules/apps { App }
import ../rules/book { Client }
import ../rules/changes { status }
import ../rules/listings { Field, Listing }
import ../rules/waste { Judged }
import ./strip { Legend, Strip }
import ./word_card { WordCard }
import ./listing_dialog { ListingDialog, LiveDialog }
import ./parts { Counter, StatusBadge }

pub view ListingFields(client: Client, app: App, listing: Listing) {
  var is_editing = false
  var is_editing_live = false
  var pressed: Judged? = none
  live judged = waste.judge(app, listing, client.banned)

  // If an edit moves the word that was pressed, whatever takes its place isn't chosen.
  live chosen = @judged.first_where(
    it => @pressed is some(was)
      and (it.field, it.position, it.word) == (was.field, was.position, was.word)
  )

  <section
    class="panel stack listing-fields"
    aria-label="Fields"
    tabindex="-1"
    on.keydown.escape={@pressed = none}
  >
    <header class="row">
      <div class="row name"><h2>{listing.language}</h2><StatusBadge status={status(listing)}/></div>
      <div class="row">
        <button on.click={@is_editing = true}><Icon name={icons.pencil}/>"Edit listing"</button>
        <button class="ghost" on.click={@is_editing_live = true}>
          <Icon name={icons.store}/>"Edit what's live"
        </button>
      </div>
      <p class="reach muted">{reach(app, listing, @judged)}</p>
    </header>
    for field in Field.all {
      limit = app.limits.on_field(field)
      <div class="field field-{field.name}">
        <div class="row">
          <h3>{field.label}</h3>
          <Counter length={listing.length_of(field)} limit={limit}/>
          <button
            class="ghost small end"
            aria-label="Copy the {field.name}"
            on.click={await copy_field(field, listing.text_of(field))}
          >
            <Icon name={icons.clipboard}/>"Copy"
          </button>
        </div>
        <Strip
          listing={listing}
          field={field}
          limit={limit}
          judged={@judged}
          chosen={@chosen}
          on.choose={@pressed = if value == @chosen { none } else { value }}
        />
        if @chosen is some(word) and word.field == field {
          <WordCard
            client={client}
            app={app}
            listing={listing}
            judged={word}
            on.close={@pressed = none}
          />
        }
      </div>
    }
    <footer>
      <Legend/>
      <small class="muted">
        "Press a word to pin it, ban it, or see what removing it would lose."
      </small>
    </footer>
  </section>
  if @is_editing {
    <ListingDialog
      key={listing.id}
      client={client}
      app={app}
      saved={copy listing}
      on.close={@is_editing = false}
    />
  }
  if @is_editing_live {
    <LiveDialog
      key={listing.id}
      client={client}
      app={app}
      listing={listing}
      on.close={@is_editing_live = false}
    />
  }
}

fn reach(app: App, listing: Listing, judged: [Judged]) -> Text {
  names = app.markets.filter(it => listing.market_ids.has(it.id)).map(it => it.name)
  markets = if names.is_empty() { "no market yet" } else { names.join(", ") }
  "Counts in {markets} · {waste.wasted_characters(listing, judged).with_noun("character", "characters")} wasted"
}

fn copy_field(field: Field, text: Str) {
  if await Clipboard.write(text) {
    toasts.show("Copied the {field.name}.")
  } else {
    toasts.show("This browser wouldn't copy it.", kind: :error)
  }
}
