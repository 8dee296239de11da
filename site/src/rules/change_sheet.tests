import ./fixtures { app_of, listing, live_as, new_drafts, two_listings }
import ./words { split }

// The sheet's rows that aren't blank, with bars between the cells.
fn lines(app: App, ticked: [Int]) -> List<Text> {
  text = sheet_csv(app, BanList([]), ticked) else panic("it was refused")
  csv.rows(text, ',').map(cells => "{cells.join(" | ").trim()}").filter(line => line != "")
}

fn reasons(app: App, banned: Str, ticked: [Int]) -> List<(Text, Field, List<Flaw>)> {
  found = faults(app, BanList(split(banned)), ticked)
  expect (sheet_csv(app, BanList(split(banned)), ticked) is none) == not found.is_empty()
  found.map(it => (it.request.listing.language, it.request.field, it.flaws))
}

test "a sheet has the changed fields, then the phrases, then the totals" {
  expect lines(new_drafts(), [2, 1]) == [
    "Listing | Field | Live | New | Characters | Limit | Added | Dropped",
    "English | Keywords | white,noise,rain | rain,ocean | 10 | 100 | ocean | white noise",
    "Spanish | Keywords | lluvia | lluvia,white,brown,noise | 24 | 100 | white brown noise |",
    "Change | Phrase | Market | Points",
    "Gained | brown noise | US | 70",
    "Gained | ocean sounds | US | 40",
    "Points live | 290",
    "Points after the release | 400",
  ]
}

test "losses come before gains, highest first, and an unticked listing has no row" {
  var app = new_drafts(english: "ocean")
  app.phrases.reverse()
  expect lines(app, [1])[1..] == [
    "English | Keywords | white,noise,rain | ocean | 5 | 100 | ocean | white noise rain",
    "Change | Phrase | Market | Points",
    "Lost | white noise | US | 90",
    "Lost | rain sounds | US | 80",
    "Gained | ocean sounds | US | 40",
    "Points live | 290",
    "Points after the release | 160",
  ]
}

test "a listing that isn't live has each field on the sheet, with Live empty" {
  expect lines(two_listings(), [1, 2])[1..8] == [
    "English | Title |  | Drift | 5 | 30 | drift |",
    "English | Subtitle |  | Sleep Sounds | 12 | 30 | sleep sounds |",
    "English | Keywords |  | white,noise,rain | 16 | 100 | white noise rain |",
    "Spanish | Title |  | Drift | 5 | 30 | drift |",
    "Spanish | Subtitle |  | Sonidos | 7 | 30 | sonidos |",
    "Spanish | Keywords |  | lluvia | 6 | 100 | lluvia |",
    "Change | Phrase | Market | Points",
  ]
}

test "a banned word stops the sheet only in a changed field of a ticked draft" {
  expect reasons(new_drafts(), "brown", [1, 2])
    == [("Spanish", :keywords, [:banned_words(split("brown"))])]
  expect reasons(new_drafts(), each("brown", "white"), [1]).is_empty()
  expect reasons(new_drafts(), "sleep", [1, 2]).is_empty()
}

test "each changed field is held to its own limit, which it may fill" {
  app = App { ..new_drafts(), limits: Limits { title: 1, subtitle: 1, keywords: 20 } }
  expect reasons(app, "", [1, 2]) == [("Spanish", :keywords, [:over(4)])]

  full = App { ..two_listings(), limits: Limits { title: 5, subtitle: 12, keywords: 16 } }
  expect reasons(full, "", [1, 2]).is_empty()
  over = App { ..full, limits: Limits { title: 4, subtitle: 10, keywords: 13 } }
  expect reasons(over, "sleep noise rain", [1]) == [
    ("English", :title, [:over(1)]),
    ("English", :subtitle, [:banned_words(split("sleep")), :over(2)]),
    ("English", :keywords, [:banned_words(split("noise rain")), :over(3)]),
  ]
}

test "a banned word stops the sheet even where a title splits it in the middle" {
  app = app_of([listing(1, "McDonald'sアプリ", "")], [])
  expect reasons(app, "McDonald's", [1]).size == 1
}

test "a spreadsheet gets any text as text, and a field that's emptied gets a row" {
  draft = listing(1, "=1+1", "", subtitle: `Say "Zen", 睡眠`)
  app = app_of([live_as(draft, listing(1, "1-2-3", "rain"))], [])
  expect lines(app, [1])[1..4] == [
    "Language 1 | Title | '1-2-3 | '=1+1 | 4 | 30 |  | '2 3",
    `Language 1 | Subtitle |  | Say "Zen", 睡眠 | 13 | 30 | say zen 睡眠 |`,
    "Language 1 | Keywords | rain |  | 0 | 100 |  | rain",
  ]
}
