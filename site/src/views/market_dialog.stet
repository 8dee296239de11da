// Adds or edits a market, and previews what a change to its listings would do.
import unicode
import widgets/toasts
import ../desk
import ../rules/apps { App, Market }
import ../rules/coverage { Effect, counts_in }
import ./effects { EffectPreview }
import ./forms { Follow, IdPicker, is_same_name }
import ./frames { FormDialog }

pub view MarketDialog(app: App, market: Market, on.close) {
  var name: Text = market.name
  var listing_ids = listings_in(app, market)
  var wants_every_phrase = false
  live is_new = not app.markets.any(it => it.id == market.id)
  live is_taken = app.markets.any(it => it.id != market.id and is_same_name(it.name, @name))
  live draft = Market { id: market.id, name: unicode.trim(@name) }
  live effect = effect_of(app, market, @listing_ids)

  fn save() {
    desk.save_market(app.id, @draft, @listing_ids, @wants_every_phrase)
    on.close()
  }

  fn delete() {
    desk.delete_market(app.id, market.id)
    toasts.show("Deleted {market.name}. Undo brings it back.")
    on.close()
  }

  if app.markets.first_where(it => it.id == market.id) is some(saved) {
    <Follow field={edit @name} saved={saved.name}/>
    <Follow field={edit @listing_ids} saved={listings_in(app, saved)}/>
  }
  <FormDialog
    title={if @is_new { "Add a market" } else { "Edit the market" }}
    can_save={not @draft.name.is_empty() and not @is_taken}
    can_delete={not @is_new}
    on.save={save()}
    on.delete={delete()}
    on.close={on.close()}
  >
    <label>"Name" <input placeholder="Canada" value={edit @name}/></label>
    if @is_taken {
      <p class="alert warning">"This app already has that market."</p>
    }
    <IdPicker
      label="Listings that count here"
      choices={app.listings.map(it => (it.id, it.language))}
      ids={edit @listing_ids}
    />
    if @is_new {
      <label>
        <input type="checkbox" checked={edit @wants_every_phrase}/>
        "All of the app's phrases are wanted here"
      </label>
    } else if not @effect.lost.is_empty() or not @effect.gained.is_empty() {
      <EffectPreview effect={@effect}/>
    }
  </FormDialog>
}

fn listings_in(app: App, market: Market) -> List<Int> {
  app.listings.filter(it => counts_in(it, market)).map(it => it.id)
}

fn effect_of(app: App, market: Market, listing_ids: [Int]) -> Effect {
  var after = copy app
  after.put_market(market, listing_ids)
  coverage.effect(app, after.listings)
}
