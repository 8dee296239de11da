// A client's banned words, and the listings that still use them.
import browser
import icons { Icon }
import unicode
import widgets/combobox { MultiSelect, Option }
import ../desk
import ../rules/apps { App }
import ../rules/ban_cleanup
import ../rules/ban_list { BanList, read_entries }
import ../rules/book { Client }
import ../rules/flaws { banned_whole_words }
import ../rules/listings { Field, Listing }
import ../rules/words { Word, distinct }
import ./ban_cleanup_dialog { BanCleanupDialog }
import ./forms { Follow, is_filled }
import ./frames { FormDialog }
import ./places

data Use { word: Word, place: Text, app_id: Int, listing_id: Int }

fn uses_of_bans(client: Client) -> List<Use> {
  var found = List<Use>()
  for app in client.apps {
    for listing in app.listings {
      found += uses_in(app, listing, client.banned, mark: "")
      if listing.as_live() is some(was) {
        found += uses_in(app, was, client.banned, mark: " (live)")
      }
    }
  }

  found
}

fn uses_in(app: App, listing: Listing, banned: BanList, mark: Str) -> List<Use> {
  Field.all.flat_map(field => {
    place = "{app.name}, {listing.language}, {field.name}{mark}"
    caught = banned_whole_words(listing, field, banned)
    caught.map(word => Use { word, place, app_id: app.id, listing_id: listing.id })
  })
}

pub view Bans(client: Client) {
  var is_renaming = false
  var is_cleaning = false
  var refused: List<Text> = []
  live found = uses_of_bans(client)

  fn save_bans(chosen: [Option]) {
    entered = read_entries(client.banned.words, chosen.map(option => option.value))
    @refused = entered.refused
    desk.save_bans(client.id, client.banned.words, entered.words)
  }

  <div class="columns bans">
    <section class="panel stack">
      <hgroup>
        <h2>"Banned by {client.name}"</h2>
        <p>
          "No proposal for any of this client's apps will include these. Each word is banned by itself."
        </p>
      </hgroup>
      <BanField banned={distinct(client.banned.words)} on.change={save_bans(value)}/>
      for i, entry in @refused key i {
        <p class="alert warning" role="alert">
          "“{entry}” wasn't banned. A ban needs a letter or a digit."
        </p>
      }
      <button class="link" on.click={@is_renaming = true}>"Rename this client"</button>
    </section>
    <section class="panel stack">
      <div class="row">
        <h2>"Still in use"</h2>
        <button
          class="end"
          disabled={ban_cleanup.word_count(client) == 0}
          on.click={@is_cleaning = true}
        >
          <Icon name={icons.brush_cleaning}/>"Clean up banned words"
        </button>
      </div>
      if @found.is_empty() {
        <p class="muted">"None of this client's listings has a banned word."</p>
      } else {
        <p class="muted">"A cleanup leaves pinned words and live fields as they are."</p>
      }
      <ul class="list uses">
        for i, it in @found key i {
          <li>
            <span class="badge danger">{it.word}</span>
            <a href={places.of_listing(it.app_id, it.listing_id)}>{it.place}</a>
          </li>
        }
      </ul>
    </section>
  </div>
  if @is_cleaning {
    <BanCleanupDialog key={client.id} client={client} on.close={@is_cleaning = false}/>
  }
  if @is_renaming {
    <RenameClient key={client.id} client={client} on.close={@is_renaming = false}/>
  }
}

// A ban's chip goes while it's being corrected. The input then takes its place and its width, or
// another ban would slide under the second press of a double click.
view BanField(banned: [Word], on.change: List<Option>) {
  var opened = ""
  var chip_width = 0.0
  live place = banned.find_where(word => word == @opened)
  live earlier = Set.of(banned[..(@place else 0)].map(word => "{word}"))

  fn hold_place(word: Str, click: PointerEvent) {
    chip = browser.event_of(click.handle)?.target?.as<Element>()?.closest(".chip") else return
    @opened = word
    @chip_width = chip.get_bounding_client_rect().width
  }

  // Enter removes a chip that has the focus, so only a press on the input may move the focus.
  <div
    class.in-place={@place is not none}
    style.--chip-width="{@chip_width}px"
    on.mousedown={event.prevent_default()}
  >
    <MultiSelect
      aria-label="Words to ban"
      placeholder="Type a word, then Enter"
      allows_custom
      options={[]}
      chosen={banned.map(word => Option { value: word, label: word })}
      on.mousedown={event.stop_propagation()}
      on.change={on.change(value)}
    >
      view chip(ban) {
        <bdi
          role="presentation"
          class.earlier={@earlier.has(ban.value)}
          class.opened={ban.value == @opened}
          on.click={hold_place(ban.value, event)}
        >
          {ban.label}
        </bdi>
      }
    </MultiSelect>
  </div>
}

view RenameClient(client: Client, on.close) {
  var name: Text = client.name
  live is_taken = desk.book.client_named(@name) is some(other) and other.id != client.id

  fn save() {
    desk.rename_client(client.id, unicode.trim(@name))
    on.close()
  }

  <Follow field={edit @name} saved={client.name}/>
  <FormDialog
    title="Rename the client"
    can_save={is_filled(@name) and not @is_taken}
    on.save={save()}
    on.close={on.close()}
  >
    <label>"Client name" <input value={edit @name}/></label>
    if @is_taken { <p class="alert warning">"Another client has that name."</p> }
  </FormDialog>
}
