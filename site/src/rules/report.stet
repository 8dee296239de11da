// An app's coverage as a spreadsheet, to send to its client.
import csv
import ./apps { App }
import ./ban_list { BanList }
import ./standings { detail, in_each_market, label }

// Excel needs this to read the file as UTF-8.
pub const byte_order_mark = "\u{feff}"

pub fn coverage_csv(app: App, banned: BanList) -> Text {
  var writer = csv.Writer.for_people(',')
  writer.write_row(["Phrase", "Score"] + app.markets.map(market => market.name))
  for phrase in app.phrases.sorted_by(it => -it.score) {
    writer.write_cell(phrase.wording.text)
    writer.write_cell("{phrase.score}")
    for found in in_each_market(app, banned, phrase) {
      writer.write_cell("{label(found)} {detail(found)}".trim())
    }

    writer.end_row()
  }

  "{byte_order_mark}{writer.take_text()}"
}
