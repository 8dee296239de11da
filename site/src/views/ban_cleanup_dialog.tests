import test_tabs { BrowserTab, css, open_tab }
import ../rules/book { Book }
import ../rules/fixtures { two_clients, word }
import ../rules/listings { Field }
import ../rules/releases { marked_live }
import ./steps { figures, open_book, store_book, stored_book }

with test_tabs

const button = "Clean up banned words"

fn open_bans(book: Book, app_id: Int = 1) -> BrowserTab {
  open_book(book, "/?app={app_id}&section=bans")
}

// Each listing's draft, going through all the clients' apps.
fn drafts(tab: BrowserTab) -> List<Text> {
  all = stored_book(tab).clients.flat_map(client => client.apps.flat_map(app => app.listings))
  all.map(it => Field.all.map(field => it.text_of(field)).join(" | "))
}

// The preview's apps, fields and losses, as they're read from top to bottom.
fn shown(tab: BrowserTab) -> List<Text> {
  tab.texts(css(".cleaned-app :is(h3, h4, dd, li, .no-loss)"))
}

test "the preview is the same from either app, and Cancel changes nothing" {
  tab = open_bans(two_clients("free"), each(1, 2))
  tab.click(button)
  expect shown(tab) == [
    "Drift",
    "English, title", "Drift: Free Sleep Sounds", "Drift: Sleep Sounds",
    "English, keywords", "free,white,noise,freedom,free", "white,noise,freedom",
    "Spanish, keywords", "lluvia,free,sleep", "lluvia,sleep",
    "free sleep US, Mexico −100",
    "Tempo",
    "English, subtitle", "Focus Timer, Free", "Focus Timer",
    "free timer US −30",
  ]
  expect tab.texts(css("dialog del")) == ["Free", "free", "free", "free", "Free"]

  tab.click("Cancel")
  expect tab.count(css("dialog")) == 0
  expect stored_book(tab) == two_clients("free") and tab.is_disabled("Undo")
}

test "confirming cleans each of the client's apps and no other, and is one undo" {
  tab = open_bans(two_clients("free"))
  tab.click(button)
  tab.click("Remove 5 words")
  expect tab.is_visible("Removed 5 words.")
  expect drafts(tab) == [
    "Drift: Sleep Sounds | Rain & Waves | white,noise,freedom",
    "Drift | Sonidos | lluvia,sleep",
    "Tempo | Focus Timer | habit",
    "Larder |  | free,recipes",
  ]
  expect stored_book(tab).clients[0].banned.words == [word("free")]
  expect tab.count(css(".uses li")) == 0 and tab.is_disabled(button)
  expect figures(tab).contains("| 90 of 190 |")
  tab.click(css("nav a", showing: "Tempo"))
  expect figures(tab).contains("| 0 of 30 |")

  tab.click("Undo")
  expect stored_book(tab) == two_clients("free") and tab.is_disabled("Undo")
}

test "the keyboard can undo it, though the button that had the focus is unavailable" {
  tab = open_bans(two_clients("free"))
  tab.press_in(button, "enter")
  tab.press_in("Remove 5 words", "enter")
  expect tab.is_disabled(button)
  tab.press("control+z")
  expect stored_book(tab) == two_clients("free")
}

test "a possessive goes too, and a title may end up empty" {
  tab = open_bans(two_clients("free calm", "Free", "Free, Calm's Rain & FREE Waves"))
  tab.click(button)
  tab.click("Remove 8 words")
  expect drafts(tab)[2] == " | Rain & Waves | habit" and tab.is_visible("Removed 8 words.")
}

test "a word that's no longer banned stays, and a preview may lose nothing" {
  tab = open_bans(two_clients("sonidos"))
  tab.click(button)
  expect shown(tab)
    == ["Drift", "Spanish, subtitle", "Sonidos", "Nothing", "No phrase is lost in any market."]
  tab.click("Remove 1 word")
  expect drafts(tab)[..2] == [
    "Drift: Free Sleep Sounds | Rain & Waves | free,white,noise,freedom,free",
    "Drift |  | lluvia,free,sleep",
  ]
}

test "the button is unavailable while no ban is in use" {
  expect open_bans(two_clients(each("zen", ""))).is_disabled(button)
}

test "pinned words and live fields stay, and are still listed as in use" {
  var book = two_clients("free")
  book.clients[0].apps[0].listings[0].set_pinned(word("free"), true)
  book.clients[0].apps[1] = marked_live(book.clients[0].apps[1], [1])
  tab = open_bans(book)
  tab.click(button)
  expect tab.texts(css(".pinned li")) == ["“free” stays in Drift, English, where it's pinned."]
  expect tab.texts(css("dialog h4")) == ["Spanish, keywords", "English, subtitle"]
  expect tab.texts(css("dialog .lost li")) == ["free sleep Mexico −50", "free timer US −30"]

  tab.click("Remove 2 words")
  expect tab.texts(css(".uses a"))
    == ["Drift, English, title", "Drift, English, keywords", "Tempo, English, subtitle (live)"]
  expect tab.is_disabled(button)
}

test "an open preview follows what another tab pins and cleans" {
  cleaner = open_bans(two_clients("free"))
  cleaner.click(button)
  other = open_tab("/?app=2")
  other.click("free in subtitle, banned")
  other.click("Pin")
  expect cleaner.texts(css("dialog h3")) == ["Drift"] and cleaner.is_enabled("Remove 4 words")

  other.click("Banned words")
  other.click(button)
  other.click("Remove 4 words")
  expect shown(cleaner).is_empty() and cleaner.is_disabled("Nothing to remove")
}

test "a change that the preview hasn't shown yet stops the cleanup, until it's confirmed again" {
  tab = open_bans(two_clients("free"))
  tab.click(button)
  store_book(tab, two_clients("free habit"), is_heard: false)
  tab.click("Remove 5 words")
  expect stored_book(tab) == two_clients("free habit")
  expect tab.has_text(css("dialog .alert"), "Nothing was removed")

  tab.click("Remove 6 words")
  expect drafts(tab)[2] == "Tempo | Focus Timer | " and tab.is_visible("Removed 6 words.")
}

test "on a phone the preview opens at its top, and no long name or field is cut off" {
  var book = two_clients("free", tempo_title: "Free {"x".repeat(120)}")
  book.clients[0].apps[1].name = "Tempo".repeat(12)
  tab = open_bans(book)
  tab.resize(360, 640)
  tab.click(button)
  expect not tab.overflows_horizontally(css("dialog"))
  (box, heading) = (tab.bounding_box(css("dialog")), tab.bounding_box(css("dialog h2")))
  expect box.x >= 0.0 and box.x + box.width <= 360.0 and heading.y >= box.y
}
