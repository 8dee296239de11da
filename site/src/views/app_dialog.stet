// Adds an app, or changes its name, its client or its limits.
import router
import text_search
import unicode
import widgets/combobox { Combobox }
import widgets/toasts
import ../desk
import ../rules/apps { App, Market }
import ../rules/listings { Limit, Limits }
import ./forms { Follow, is_filled, new_id }
import ./frames { FormDialog }
import ./places

// `owner` is the name of the app's client, or none if the app is new.
pub view AppDialog(app: App, owner: Str?, on.close) {
  var name: Text = app.name
  var client: Text = owner else ""
  var first_market = "United States"
  var title: Limit? = app.limits.title
  var subtitle: Limit? = app.limits.subtitle
  var keywords: Limit? = app.limits.keywords
  live limits = limits_of(@title, @subtitle, @keywords)

  fn save() {
    var changed = App { ..app, name: unicode.trim(@name), limits: @limits else return }
    if owner is none and is_filled(@first_market) {
      changed.markets.push(Market { id: new_id(), name: unicode.trim(@first_market) })
    }

    desk.save_app(changed, unicode.trim(@client), new_id())
    if owner is none { router.push(places.of_app(app.id)) }
    on.close()
  }

  fn delete() {
    toasts.show("Deleted {app.name}. Undo brings it back.")
    desk.delete_app(app.id)
    router.push("?")
  }

  <Follow field={edit @name} saved={app.name}/>
  <Follow field={edit @client} saved={owner else ""}/>
  <Follow field={edit @title} saved={app.limits.title}/>
  <Follow field={edit @subtitle} saved={app.limits.subtitle}/>
  <Follow field={edit @keywords} saved={app.limits.keywords}/>
  <FormDialog
    title={if owner is none { "Add an app" } else { "Edit the app" }}
    can_save={is_filled(@name) and is_filled(@client) and @limits is not none}
    can_delete={owner is not none}
    on.save={save()}
    on.delete={delete()}
    on.close={on.close()}
  >
    <label>"App name" <input value={edit @name}/></label>
    <ClientField name={edit @client}/>
    if owner is none {
      <label>"First market" <input value={edit @first_market}/></label>
    }
    <div class="columns">
      <label>"Title limit" <input inputmode="numeric" value={edit @title}/></label>
      <label>"Subtitle limit" <input inputmode="numeric" value={edit @subtitle}/></label>
      <label>"Keyword limit" <input inputmode="numeric" value={edit @keywords}/></label>
    </div>
    if @limits is none {
      <p class="alert warning">"Each limit is a number of characters, from 1 to 4,000."</p>
    }
  </FormDialog>
}

fn limits_of(title: Limit?, subtitle: Limit?, keywords: Limit?) -> Limits? {
  Limits { title: try title, subtitle: try subtitle, keywords: try keywords }
}

view ClientField(edit name: Text) {
  live matches = desk.book.clients.map(it => it.name).filter(it => text_search.contains(it, @name))

  <div class="picker">
    <span>"Client name"</span>
    <Combobox
      aria-label="Client name"
      text={@name}
      options={@matches}
      no_options=""
      on.input={@name = value}
      on.pick={@name = value}
    >
      view row(known) { {known} }
    </Combobox>
    if is_filled(@name) and desk.book.client_named(@name) is none {
      <small class="muted">"This is a new client, who starts with no banned words."</small>
    }
  </div>
}
