// The addresses within the book. They're query strings, so that any static host can serve them.

pub table Section | label: Str {
  listings        | "Listings"
  changes         | "Changes"
  phrases         | "Phrases"
  markets         | "Markets"
  bans            | "Banned words"
}

pub fn of_app(id: Int) -> Href { "?app={id}" }

pub fn of_listing(app_id: Int, id: Int) -> Href { "?app={app_id}&listing={id}" }
