// The whole register: the consultancy's clients, and their apps.
import json { Json }
import unicode
import ./apps { App, has_each_search_once, merged }
import ./ban_list { BanList }
import ./words { Word, distinct }

// A client's bans apply to all of its apps.
pub data Client is Json {
  key id: Int,
  name: Text,
  banned: BanList = BanList([]),
  apps: List<App> = [],
}

// `shown` are the bans that were on the screen, and `edited` is what someone has made of them.
pub fn Client.edit_bans(edit self, shown: [Word], edited: [Word]) {
  // A ban is only lifted by someone who saw it and took it out, even if another tab has added it.
  claim every word: Word {
    @banned.words.has(word)
      == (edited.has(word) or ((old @banned.words).has(word) and not shown.has(word)))
  }

  @set_bans(edited + @banned.words.filter(word => not shown.has(word)))
}

// A word that's banned on its card goes after the others.
pub fn Client.add_ban(edit self, word: Word) {
  claim every other: Word {
    @banned.words.has(other) == (other == word or (old @banned.words).has(other))
  }

  @set_bans(@banned.words + [word])
}

fn Client.set_bans(edit self, all: [Word]) { @banned = BanList(distinct(all)) }

pub data Book is Json { clients: List<Client> }

pub fn Book.client(self, id: Int) -> edit Client? {
  @clients[try @clients.find_where(client => client.id == id)]
}

pub fn Book.client_named(self, name: Str) -> read Client? {
  @clients.first_where(client => unicode.name_key(client.name) == unicode.name_key(name))
}

pub fn Book.owner_of(self, app_id: Int) -> read Client? {
  @clients.first_where(client => client.apps.any(app => app.id == app_id))
}

pub fn Book.app(self, id: Int) -> edit App? {
  for at, client in @clients {
    if client.apps.find_where(app => app.id == id) is some(found) {
      return @clients[at].apps[found]
    }
  }

  none
}

// A proposal can only avoid the bans that the book still has.
spec fn keeps_the_bans(before: Book, after: Book) -> Bool {
  every was in before.clients {
    was.banned.words.is_empty()
      or any it in after.clients { it.id == was.id and it.banned == was.banned }
  }
}

// Every app but this one is unchanged, and is still under the same client's bans.
spec fn keeps_the_other_apps(before: Book, after: Book, app_id: Int) -> Bool {
  every was in before.clients {
    every app in was.apps {
      app.id == app_id or any it in after.clients {
        it.id == was.id and it.banned == was.banned and it.apps.has(app)
      }
    }
  }
}

pub fn Book.remove_app(edit self, id: Int) {
  claim keeps_the_bans(old self, self)
  claim keeps_the_other_apps(old self, self, id)

  for edit client in @clients { client.apps.retain(app => app.id != id) }
  @drop_empty_clients()
}

// A client who has no apps is still remembered if they have bans, for their next app.
fn Book.drop_empty_clients(edit self) {
  @clients.retain(client => not client.apps.is_empty() or not client.banned.words.is_empty())
}

// Files an app under the client that has this name. If there's none, one is added with `spare_id`.
pub fn Book.put_app(edit self, app: App, client_name: Str, spare_id: Int) {
  claim keeps_the_bans(old self, self)
  claim keeps_the_other_apps(old self, self, app.id)

  if @client_named(client_name) is none {
    @clients.push(Client { id: spare_id, name: client_name })
  }

  owner_id = @client_named(client_name)?.id

  for edit client in @clients {
    if client.id != owner_id {
      client.apps.retain(other => other.id != app.id)
    } else if client.apps.find_where(other => other.id == app.id) is some(at) {
      client.apps[at] = copy app
    } else {
      client.apps.push(copy app)
    }
  }

  @drop_empty_clients()
}

// These have each id, name and search that the page looks something up by.
spec fn has_distinct_clients(book: Book) -> Bool {
  every i, a in book.clients {
    every j, b in book.clients {
      i == j or (a.id != b.id and unicode.name_key(a.name) != unicode.name_key(b.name))
    }
  }
}

spec fn has_distinct_parts(app: App) -> Bool {
  (every i, a in app.listings {
    every j, b in app.listings { i == j or a.id != b.id }
  })
    and (every i, a in app.markets {
      every j, b in app.markets { i == j or a.id != b.id }
    })
    and has_each_search_once(app.phrases)
}

// Reads a saved book. An older one may have a search twice in one app, and those become one.
pub fn read_book(text: Str) -> Book? {
  claim if result is some(found) {
    every client in found.clients {
      every app in client.apps { has_each_search_once(app.phrases) }
    }
  }

  // Merging turns no book away, and costs none a keyword, a pin or a ban.
  claim match json.try_decode<Book>(text) {
    some(saved) => result is some(found) and differ_only_in_phrases(saved, found)
    none => result is none
  }

  var book = try json.try_decode<Book>(text)
  for edit client in book.clients {
    for edit app in client.apps { app.phrases = merged(app.phrases) }
  }

  book
}

spec fn differ_only_in_phrases(before: Book, after: Book) -> Bool {
  after.clients.size == before.clients.size and every i, was in before.clients {
    now = after.clients[i]
    now == Client { ..was, apps: now.apps }
      and now.apps.size == was.apps.size
      and every j, app in was.apps { now.apps[j] == App { ..app, phrases: now.apps[j].phrases } }
  }
}

// Reads a backup. It's refused if it has two of something that the page couldn't tell apart.
pub fn read_backup(text: Str) -> Book? {
  claim if result is some(found) {
    every_app = found.clients.flat_map(client => client.apps)
    has_distinct_clients(found) and every i, app in every_app {
      has_distinct_parts(app) and every j, other in every_app { i == j or app.id != other.id }
    }
  }

  book = try read_book(text)
  all = book.clients.flat_map(client => client.apps)
  is_sound = are_unique(book.clients.map(it => it.id))
    and are_unique(book.clients.map(it => unicode.name_key(it.name)))
    and are_unique(all.map(it => it.id))
    and all.all(has_unique_parts)
  if is_sound { book } else { none }
}

fn has_unique_parts(app: App) -> Bool {
  are_unique(app.markets.map(it => it.id)) and are_unique(app.listings.map(it => it.id))
}

fn are_unique<T: Key + Copy>(values: [T]) -> Bool { Set.of(values).size == values.size }
