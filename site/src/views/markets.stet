// An app's markets, and which listings count in each.
import fields
import icons { Icon }
import extra/data_table { column }
import ../rules/apps { App, Market }
import ../rules/coverage { counts_in }
import ../rules/summary
import ./forms { new_id }
import ./market_dialog { MarketDialog }
import ./parts { CoverageBar }

pub data MarketRow { id: Int, name: Text, listings: Text, covered: Int, wanted: Int, percent: Int }
pub MarketRow is fields.Fields

const columns = [
  column("name", "Market"),
  column("listings", "Listings that count", cell_class: "wrap"),
  column("covered", "Phrases covered"),
  column("percent", "Value covered"),
  data_table.actions_column("Edit"),
]

fn row_for(app: App, market: Market) -> MarketRow {
  tally = summary.tally(app, coverage.targets(App { ..app, markets: [market] }))
  MarketRow {
    id: market.id,
    name: market.name,
    listings: app.listings.filter(it => counts_in(it, market)).map(it => it.language).join(", "),
    covered: tally.covered,
    wanted: tally.wanted,
    percent: tally.percent(),
  }
}

pub view Markets(app: App) {
  var editing: Market? = none
  live table = data_table.table(
    app.markets.map(market => row_for(app, market)),
    row => "{row.id}",
    columns,
    is_paged: false,
  )

  <div class="row">
    <p class="muted">
      "Several listings can count in a market, but their words never combine to cover a phrase."
    </p>
    <button class="primary end" on.click={@editing = Market { id: new_id(), name: "" }}>
      <Icon name={icons.plus}/>"Add market"
    </button>
  </div>
  <data_table.Table
    table={@table}
    label="Markets"
    empty="No markets yet. Add each country where the app should be found."
  >
    view cell(row, field) {
      match field {
        "listings" if row.listings.is_empty() => <span class="badge warning">"None yet"</span>
        "covered" => "{row.covered} of {row.wanted}"
        "percent" => <CoverageBar percent={row.percent}/>
        "actions" => <button
          class="ghost icon small"
          aria-label="Edit {row.name}"
          on.click={@editing = Market { id: row.id, name: row.name }}
        >
          <Icon name={icons.pencil}/>
        </button>
        else => "{@table.cell_text(row, field)}"
      }
    }
  </data_table.Table>
  if @editing is some(market) {
    <MarketDialog key={market.id} app={app} market={market} on.close={@editing = none}/>
  }
}
