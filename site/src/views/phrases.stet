// Every phrase against every market.
import browser
import fields
import icons { Icon }
import extra/data_table { Column, column }
import ../rules/apps { App, Phrase }
import ../rules/book { Client }
import ../rules/coverage { counts_in, covers }
import ../rules/standings { Standing, detail, label, standing }
import ./phrase_dialogs { AddPhrases, EditPhrase }
import ../rules/report { coverage_csv }

pub data PhraseRow { text: Text, score: Int, coverage: Text }
pub PhraseRow is fields.Fields

fn row_for(app: App, phrase: Phrase) -> PhraseRow {
  wanted = app.markets.filter(market => phrase.market_ids.has(market.id))
  covering = app.listings.filter(listing => covers(listing, phrase))
  covered = wanted.count(market => covering.any(listing => counts_in(listing, market)))
  coverage = if covered == 0 { "None" } else if covered < wanted.size { "Partial" } else { "Full" }
  PhraseRow { text: phrase.wording.text, score: phrase.score, coverage }
}

fn phrase_in(row: PhraseRow, app: App) -> Phrase? {
  app.phrases.first_where(phrase => phrase.wording.text == row.text)
}

// A market's column goes by the market's id.
fn columns_for(app: App) -> List<Column> {
  [
    column("text", "Phrase"),
    column("score", "Score"),
    column("coverage", "Coverage", filter: true, searchable: false),
  ]
    + app.markets.map(
      market => column("{market.id}", market.name, cell_class: "market", has_data: false)
    )
}

pub view Phrases(client: Client, app: App) {
  var is_adding = false
  var editing: Phrase? = none
  live rows = app.phrases.map(phrase => row_for(app, phrase))
  live table = data_table.table(@rows, row => row.text, columns_for(app), default_sort: "-score")

  <data_table.DataTable
    table={@table}
    label="Phrases"
    class="pin-first"
    empty="No phrases yet. Add the searches that this app should be found by."
  >
    view buttons() {
      <button
        on.click={Files.download(
          File([coverage_csv(app, client.banned)], "{app.name} coverage.csv")
        )}
      >
        <Icon name={icons.download}/>"Export"
      </button>
      <button class="primary" on.click={@is_adding = true}>
        <Icon name={icons.plus}/>"Add phrases"
      </button>
    }
    view cell(row, field) {
      if app.markets.first_where(it => "{it.id}" == field) is some(market)
          and phrase_in(row, app) is some(phrase) {
        <StandingCell found={standing(app, client.banned, phrase, market)}/>
      } else if field == "text" {
        <button
          class="plain phrase"
          aria-label="Edit {row.text}"
          on.click={@editing = phrase_in(row, app)}
        >
          {row.text}<Icon name={icons.pencil}/>
        </button>
      } else {
        "{@table.cell_text(row, field)}"
      }
    }
  </data_table.DataTable>
  if @is_adding {
    <AddPhrases key={app.id} app={app} on.close={@is_adding = false}/>
  }
  if @editing is some(phrase) {
    <EditPhrase key={phrase.wording.text} app={app} phrase={phrase} on.close={@editing = none}/>
  }
}

fn advice_for(found: Standing) -> Text? {
  match found {
    :split(gap) => "Listings never combine. Add {gap.missing.join(", ")} to {gap.language}."
    :open(gap) => "{gap.language} is the closest."
    else => none
  }
}

view StandingCell(found: Standing) {
  if found == :not_wanted {
    <span class="not-wanted" role="img" aria-label={label(found)}>"–"</span>
    return
  }

  <span
    class="standing"
    data-tip={advice_for(found)}
    tabindex={if advice_for(found) is not none { 0 }}
    class.covered={found is :covered(_)}
    class.apart={found is :split(_)}
    class.blocked={found is :blocked(_)}
  >
    match found {
      :covered(_) => <Icon name={icons.circle_check}/>
      :split(_) => <Icon name={icons.unlink}/>
      :blocked(_) => <Icon name={icons.ban}/>
      else => <Icon name={icons.circle_dashed}/>
    }
    <b>{label(found)}</b>
    <small>{detail(found)}</small>
  </span>
}
