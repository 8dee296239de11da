import test_tabs { BrowserTab, css, open_tab }
import ../rules/apps { App }
import ../rules/fixtures { listing, mexico, new_drafts, two_listings }
import ../rules/listings { Limits }
import ./steps { figures, open_app, open_changes, restore, rows, save_fields, statuses }

with test_tabs

// The points live and after the release, and then each market's.
fn points(tab: BrowserTab) -> Text {
  ([tab.texts(css(".totals dd")).join(" | ")] + rows(tab)).join("; ")
}

fn lost(tab: BrowserTab) -> List<Text> { tab.texts(css(".release .lost li")) }

fn gained(tab: BrowserTab) -> List<Text> { tab.texts(css(".release .gained li")) }

// It's written out, since a new build can't make one that's from before live versions.
const older_backup = """
  \{"clients": [\{"id": 1, "name": "North", "banned": [], "apps": [\{"id": 1, "name": "Drift",
    "limits": \{"title": 30, "subtitle": 30, "keywords": 100},
    "markets": [\{"id": 1, "name": "US"}, \{"id": 2, "name": "MX"}],
    "listings": [
      \{"id": 1, "language": "English", "title": "Drift", "subtitle": "Sleep Sounds",
        "keywords": ["white", "noise", "rain"], "pinned": [], "market_ids": [1]},
      \{"id": 2, "language": "Spanish", "title": "Drift", "subtitle": "Sonidos",
        "keywords": ["lluvia"], "pinned": [], "market_ids": [1, 2]}],
    "phrases": [
      \{"wording": "white noise", "score": 90, "market_ids": [1]},
      \{"wording": "rain sounds", "score": 80, "market_ids": [1]},
      \{"wording": "brown noise", "score": 70, "market_ids": [1]},
      \{"wording": "ocean sounds", "score": 40, "market_ids": [1]},
      \{"wording": "sonidos lluvia", "score": 60, "market_ids": [1, 2]}]}]}]}
  """

test "an older book isn't live until it's marked, which outlasts a reload and a backup" {
  set_time_limit(120s)

  tab = open_tab("/")
  restore(tab, older_backup)
  expect tab.texts(css("tbody td:last-child")) == ["2"]
  tab.visit("/?app=1&section=changes")
  expect statuses(tab) == ["Not live", "Not live"]
  expect points(tab) == "0 | 290; US | 0 | 230; MX | 0 | 60"
  tab.click("Mark as live")
  tab.reload()
  expect statuses(tab) == ["Live", "Live"] and tab.count(css("[type=checkbox]")) == 0
  expect tab.is_disabled("Mark as live") and tab.is_disabled("Download change sheet")

  tab.click("Backups")
  tab.click("Download a backup")
  other = open_tab("/", browser: "colleague")
  restore(other, tab.downloads()[0].body)
  expect other.texts(css("tbody td:last-child")) == ["0"]
  other.visit("/?app=1&section=changes")
  expect statuses(other) == ["Live", "Live"]
  expect points(other) == "290 | 290; US | 230 | 230; MX | 60 | 60"
}

test "every tick starts on, and a phrase that moves between ticked listings isn't lost" {
  tab = open_changes(new_drafts())
  expect tab.is_checked("Release English") and tab.is_checked("Release Spanish")
  expect points(tab) == "290 | 400; US | 230 | 340; Mexico | 60 | 60"
  expect lost(tab).is_empty() and gained(tab) == ["brown noise US +70", "ocean sounds US +40"]
}

test "a release of one listing names the other beside its loss, and is one step to undo" {
  tab = open_changes(new_drafts())
  tab.click("Release Spanish")
  expect points(tab) == "290 | 240; US | 230 | 180; Mexico | 60 | 60"
  expect gained(tab) == ["ocean sounds US +40"]
  expect lost(tab) == ["white noise US −90 Ticking Spanish would keep it."]

  tab.click("Mark as live")
  expect statuses(tab) == ["Live", "Changed"] and figures(tab).contains("400 of 400")
  expect points(tab).starts_with("240 | 240;") and tab.is_disabled("Mark as live")
  tab.click("Undo")
  expect points(tab).starts_with("290 | 240;") and tab.is_disabled("Undo")
}

test "marking several listings as live is one step to undo" {
  tab = open_changes(new_drafts())
  tab.click("Mark as live")
  expect points(tab).starts_with("400 | 400;")
  if each(true, false) { tab.click("Undo") } else { tab.press("control+z") }
  expect statuses(tab) == ["Changed", "Changed"] and tab.is_disabled("Undo")
}

test "a listing is named beside a loss only in the markets where it counts" {
  var app = new_drafts("white,noise,rain", "")
  app.listings.push(listing(3, "Sonidos", "lluvia", [mexico]))
  tab = open_changes(app)
  tab.click("Release Language 3")
  expect lost(tab)
    == ["sonidos lluvia US −60", "sonidos lluvia Mexico −60 Ticking Language 3 would keep it."]
}

test "what's typed in as live earns its points" {
  tab = open_app(two_listings())
  save_fields(tab, "Edit what's live", "Drift", "Sleep Sounds", "Ocean, Rain")
  tab.click("Changes")
  expect points(tab) == "120 | 290; US | 120 | 230; Mexico | 0 | 60"
}

test "a tick stays off while the draft is worked on, until the listing has been Live" {
  tab = open_changes(new_drafts())
  tab.click("Release English")
  is_live_between = each(false, true)
  tab.click("Listings")
  if is_live_between {
    save_fields(tab, "Edit listing", "Drift", "Sleep Sounds", "rain,white,noise")
  }

  save_fields(tab, "Edit listing", "Drift", "Sleep Sounds", "fan")
  tab.click("Changes")
  expect tab.is_checked("Release English") == is_live_between
}

test "a release follows the drafts that another tab saves, and marks what it then shows" {
  tab = open_changes(new_drafts())
  other = open_tab("/?app=1")
  tab.click("Release Spanish")
  save_fields(other, "Edit listing", "Drift", "Sleep Sounds", "brown,rain")
  expect points(tab).starts_with("290 | 200;") and gained(tab).is_empty()
  tab.click("Mark as live")
  expect points(tab).starts_with("200 | 200;") and statuses(other) == ["Live"]
}

test "a ban refuses the sheet until its listing is unticked, and never stops Mark as live" {
  tab = open_changes(new_drafts(), banned: "brown")
  expect tab.texts(css(".refusal li"))
    == ["Spanish: the keywords field has the banned word “brown”."]
  expect tab.is_disabled("Download change sheet")

  is_unticked = each(true, false)
  if is_unticked {
    tab.click("Release Spanish")
    tab.click("Download change sheet")
    expect tab.downloads()[0].body.starts_with("\u{feff}")
    text = tab.downloads()[0].text()
    expect tab.count(css(".refusal")) == 0
      and text.lines() == [
        "Listing,Field,Live,New,Characters,Limit,Added,Dropped",
        `English,Keywords,"white,noise,rain","rain,ocean",10,100,ocean,white noise`,
        "",
        "Change,Phrase,Market,Points",
        "Lost,white noise,US,90",
        "Gained,ocean sounds,US,40",
        "",
        "Points live,290",
        "Points after the release,240",
      ]
  }

  tab.click("Mark as live")
  expect statuses(tab) == ["Live", if is_unticked { "Changed" } else { "Live" }]
}

test "a field that's too long refuses the sheet, and can still be marked as live" {
  tab = open_changes(App { ..new_drafts(), limits: Limits { keywords: 20 } })
  expect tab.texts(css(".refusal li")) == ["Spanish: the keywords field is 4 characters over."]
  expect tab.is_disabled("Download change sheet")
  tab.click("Mark as live")
  expect statuses(tab) == ["Live", "Live"]
}

test "a banned word in an unchanged field doesn't stop the sheet" {
  tab = open_changes(new_drafts(), banned: "sleep")
  tab.click("Download change sheet")
  expect tab.downloads().map(it => it.name) == ["Drift change sheet.csv"]
}

test "the first example has a listing of each status, and a phrase that moves between two" {
  tab = open_tab("/?app=1&section=changes")
  expect statuses(tab) == ["Changed", "Live", "Not live", "Changed"]
  expect lost(tab) == ["white noise United States −90"]
  expect not tab.is_disabled("Download change sheet")
  tab.click("Release Spanish (Mexico)")
  expect lost(tab)[1]
    == "sonidos para dormir United States −75 Ticking Spanish (Mexico) would keep it."
}

test "on a phone, no figure or long field is cut off" {
  var app = new_drafts(english: "x".repeat(120))
  app.markets[0].name = "Saint Vincent and the Grenadines"
  tab = open_changes(app)
  tab.resize(360, 800)
  expect not tab.overflows_horizontally(css("html"))
  cell = tab.bounding_box(css("td", text: "220"))
  expect cell.x + cell.width <= 344
}
