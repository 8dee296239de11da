// What releasing the ticked listings would do, and the buttons that carry it out.
import browser
import fields
import icons { Icon }
import extra/data_table { column }
import widgets/toasts
import ../desk
import ../rules/apps { App }
import ../rules/book { Client }
import ../rules/change_sheet { faults, sheet_csv }
import ../rules/changes { pending }
import ../rules/coverage { Target }
import ../rules/flaws { described }
import ../rules/listings { Listing }
import ../rules/releases { preview, would_cover }
import ./effects { Line, LossesFirst }

pub data PointsRow { id: Int, market: Text, before: Int, after: Int }
pub PointsRow is fields.Fields

const columns = [
  column("market", "Market", cell_class: "wrap"),
  column("before", "Live"),
  column("after", "After"),
]

pub view ReleasePanel(client: Client, app: App, ticked: [Int]) {
  live release = preview(app, ticked)
  live rows = @release.markets.map(it => PointsRow {
    id: it.market.id,
    market: it.market.name,
    before: it.before,
    after: it.after,
  })

  live table = data_table.table(@rows, row => "{row.id}", columns)
  live refusals = faults(app, client.banned, ticked)
  live unticked = app.listings.filter(it => not ticked.has(it.id))

  fn download() {
    sheet = sheet_csv(app, client.banned, ticked) else return
    Files.download(File([sheet], "{app.name} change sheet.csv"))
  }

  fn mark_live() {
    toasts.show("Marked {ticked.size.with_noun("listing", "listings")} as live.", kind: :success)
    desk.mark_live(app.id, ticked)
  }

  <section class="panel stack release" aria-label="The release" tabindex="-1">
    <hgroup>
      <h2>"The release"</h2>
      <p>
        if pending(app).is_empty() {
          "Every listing is live, so there's nothing to release."
        } else if ticked.is_empty() {
          "Tick the listings to release."
        } else {
          "The ticked listings' drafts, with the others' live versions."
        }
      </p>
    </hgroup>
    <dl class="totals">
      <div><dt>"Points live"</dt><dd>{@release.points_before().with_commas()}</dd></div>
      <div><dt>"After the release"</dt><dd>{@release.points_after().with_commas()}</dd></div>
    </dl>
    if not @refusals.is_empty() {
      <div class="alert warning refusal" role="alert">
        <b>"The change sheet can't be downloaded."</b>
        <ul>
          for i, it in @refusals key i {
            <li>
              "{it.request.listing.language}: the {it.request.field.name} field {described(it.flaws)}."
            </li>
          }
        </ul>
      </div>
    }
    <div class="row">
      <button
        class="primary"
        disabled={ticked.is_empty() or not @refusals.is_empty()}
        on.click={download()}
      >
        <Icon name={icons.download}/>"Download change sheet"
      </button>
      <button disabled={ticked.is_empty()} on.click={mark_live()}>
        <Icon name={icons.store}/>"Mark as live"
      </button>
    </div>
    <LossesFirst
      lost={lost_lines(@release.effect.lost, @unticked)}
      gained={@release.effect.gained}
    />
    <data_table.Table
      table={@table}
      label="Points by market"
      empty="No markets yet."
      cards={false}
    />
    if @table.page_count > 1 { <data_table.Footer table={@table}/> }
  </section>
}

// A phrase's markets share a line, unless different listings would cover it in them.
fn lost_lines(lost: [Target], unticked: [Listing]) -> List<Line> {
  var groups = Map<(Text, List<Text>), List<Target>>()
  for target in lost {
    languages = would_cover(unticked, target)
    groups.get_or_insert((target.phrase.wording.text, languages), []).push(target)
  }

  var lines = List<Line>()
  for (phrase, languages), targets in take groups {
    lines.push(Line { phrase, targets, note: how_to_keep(languages) })
  }

  lines
}

fn how_to_keep(languages: [Text]) -> Text? {
  if languages.is_empty() { none } else { "Ticking {languages.join(" or ")} would keep it." }
}
