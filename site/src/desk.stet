// The open book, which is saved in the browser. Every change is a step here, and can be undone.
import storage
import extra/undo
import ./example { example_book }
import ./rules/apps { App, Market, Phrase, Score }
import ./rules/ban_cleanup
import ./rules/ban_list { BanList }
import ./rules/book { Book, Client, read_book }
import ./rules/keyword_cleanup { Sweep }
import ./rules/listings { Listing, Version }
import ./rules/phrase_list { Entry, add_entries }
import ./rules/releases { marked_live }
import ./rules/words { Word, Wording }

const storage_key = "keyword-book"

// Each step is a copy of the whole book.
const undo_steps = 100

var history = undo.History<Book>.new(undo_steps)

// Once another tab has saved, an undo here would erase its work.
live slot = storage.slot(
  storage_key,
  example_book(),
  from_text: read_book,
  area: :unsent,
  on.outside_change: @history.clear(),
)

pub live book = @slot.value
pub live is_example = @book == example_book()
pub live is_unreadable = @slot.is_unreadable
pub live can_undo = @history.can_undo()
pub live can_redo = @history.can_redo()

pub fn saved_text() -> Text { Storage.get(:unsent, storage_key) else "" }

// Changes the newest saved book, which may have another tab's work that the page hasn't drawn yet.
fn change<Answer: Owned>(make_change: pure fn(edit Book) -> Answer) -> Answer {
  (before, answer) = @slot.change(saved => {
    was = copy saved
    (was, make_change(edit saved))
  })

  if before != @book { @history.record(before) }
  answer
}

// These do nothing if another tab has just deleted what they would change.
fn change_client(id: Int, make_change: pure fn(edit Client)) {
  change(saved => if edit saved.client(id) is some(client) { make_change(edit client) })
}

fn change_app(id: Int, make_change: pure fn(edit App)) {
  change(saved => if edit saved.app(id) is some(app) { make_change(edit app) })
}

pub fn replace_book(other: Book) { change(saved => saved.clients = copy other.clients) }

pub fn rename_client(id: Int, name: Str) { change_client(id, client => client.name = name) }

pub fn save_bans(client_id: Int, shown: [Word], edited: [Word]) {
  change_client(client_id, client => client.edit_bans(shown, edited))
}

pub fn ban_word(client_id: Int, word: Word) {
  change_client(client_id, client => client.add_ban(word))
}

pub fn save_app(app: App, client_name: Str, spare_id: Int) {
  change(saved => saved.put_app(app, client_name, spare_id))
}

pub fn delete_app(id: Int) { change(saved => saved.remove_app(id)) }

pub fn save_listing(app_id: Int, listing: Listing) {
  change_app(app_id, app => app.save_draft(listing))
}

pub fn save_live(app_id: Int, listing_id: Int, version: Version) {
  change_app(app_id, app => app.set_live(listing_id, version))
}

pub fn mark_live(app_id: Int, ticked: [Int]) {
  change_app(app_id, app => app = marked_live(app, ticked))
}

pub fn clean_up_keywords(app_id: Int, banned: BanList, sweep: Sweep) {
  change_app(app_id, app => app.listings = keyword_cleanup.cleaned(app, banned, sweep))
}

pub fn delete_listing(app_id: Int, id: Int) {
  change_app(app_id, app => app.listings.retain(listing => listing.id != id))
}

pub fn save_market(app_id: Int, market: Market, listing_ids: [Int], wants_every_phrase: Bool) {
  change_app(app_id, app => {
    app.put_market(market, listing_ids)
    if wants_every_phrase { app.want_every_phrase_in(market.id) }
  })
}

pub fn delete_market(app_id: Int, id: Int) { change_app(app_id, app => app.remove_market(id)) }

pub fn add_phrases(app_id: Int, entries: [Entry], usual_score: Score, market_ids: [Int]) {
  change_app(app_id, app => add_entries(edit app, entries, usual_score, market_ids))
}

// The next three return whether what the page showed was still there. If another tab has just
// reworded or deleted the phrase, or changed the client, they do nothing and return false.
pub fn save_phrase(app_id: Int, was: Wording, phrase: Phrase) -> Bool {
  change(saved => {
    edit app = saved.app(app_id) else return false
    app.edit_phrase(was, phrase)
  })
}

pub fn delete_phrase(app_id: Int, wording: Wording) -> Bool {
  change(saved => {
    edit app = saved.app(app_id) else return false
    app.remove_phrase(wording)
  })
}

pub fn clean_up_bans(previewed: Client) -> Bool {
  change(saved => ban_cleanup.confirm(edit saved, previewed))
}

pub fn step_back() {
  var earlier = copy @book
  if @history.undo(edit earlier) { @slot.set(earlier) }
}

pub fn step_forward() {
  var later = copy @book
  if @history.redo(edit later) { @slot.set(later) }
}
