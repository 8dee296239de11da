// The first screen, which lists every app.
import fields
import icons { Icon }
import extra/data_table { column }
import ../desk
import ../rules/apps { App }
import ../rules/book { Book, Client }
import ../rules/changes { pending }
import ../rules/coverage
import ../rules/flaws { fields_to_fix }
import ../rules/summary
import ./parts { AppIcon, CoverageBar }
import ./places
import ./app_dialog { AppDialog }
import ./forms { new_id }
import ./near_misses { NearMisses }

pub data AppRow {
  id: Int,
  name: Text,
  client: Text,
  listings: Int,
  phrases: Int,
  percent: Int,
  wasted: Int,
  to_fix: Int,
  pending: Int,
}

pub AppRow is fields.Fields

const columns = [
  column("name", "App"),
  column("client", "Client"),
  column("percent", "Value covered"),
  column("listings", "Listings"),
  column("phrases", "Phrases"),
  column("wasted", "Wasted characters"),
  column("to_fix", "Fields to fix"),
  column("pending", "Not yet live"),
]

fn row_for(client: Client, app: App) -> AppRow {
  AppRow {
    id: app.id,
    name: app.name,
    client: client.name,
    listings: app.listings.size,
    phrases: app.phrases.size,
    percent: summary.tally(app, coverage.targets(app)).percent(),
    wasted: summary.wasted_characters(app, client.banned),
    to_fix: app.listings.sum(listing => fields_to_fix(listing, app.limits, client.banned)),
    pending: pending(app).size,
  }
}

pub view Register() {
  var new_app: App? = none
  live rows = desk.book.clients.flat_map(client => client.apps.map(app => row_for(client, app)))
  live table = data_table.table(@rows, row => "{row.id}", columns)

  <title>"Keyword Book"</title>
  <header>
    <hgroup>
      <h1>"Make every character count"</h1>
      <p>
        "A search phrase is covered when one listing holds all of its words. Open an app to see which words earn their place."
      </p>
    </hgroup>
    <button class="primary" on.click={@new_app = App { id: new_id(), name: "" }}>
      <Icon name={icons.plus}/>"Add app"
    </button>
  </header>
  if @new_app is some(app) {
    <AppDialog key={app.id} app={app} owner={none} on.close={@new_app = none}/>
  }
  if desk.is_example {
    <p class="alert primary">
      <span>
        "These three apps are made up, so try anything. "
        <a href={places.of_app(1)}>"Start with Drift"</a>"."
      </span>
      <button class="link end" on.click={desk.replace_book(Book { clients: [] })}>
        "Clear the examples"
      </button>
    </p>
  }
  <data_table.DataTable
    table={@table}
    label="Apps"
    empty="No apps yet. Add one, or restore a backup."
  >
    view cell(row, field) {
      match field {
        "name" => <span class="app-name">
          <AppIcon name={row.name} id={row.id}/>
          <a class="row-link" href={places.of_app(row.id)}>{row.name}</a>
        </span>
        "percent" => <CoverageBar percent={row.percent}/>
        "to_fix" if row.to_fix > 0 => <span class="badge danger">"{row.to_fix}"</span>
        else => "{@table.cell_text(row, field)}"
      }
    }
  </data_table.DataTable>
  <NearMisses/>
}
