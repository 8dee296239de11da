import ./fixtures { listing }
import ./words { split }

test "each field's flaws go by its own text and its own limit" {
  english = listing(1, "Free Rain, Free", "best,rain,free", subtitle: "Sleep")
  (limits, banned) = (Limits { title: 15, subtitle: 4, keywords: 12 }, BanList(split("free best")))
  expect Field.all.map(field => described(flaws_in(english, field, limits, banned))) == [
    "has the banned word “free”",
    "is 1 character over",
    "has the banned words “best”, “free”, and is 2 characters over",
  ]
  expect fields_to_fix(english, limits, banned) == 3
}

test "a banned word that's split in the middle is a flaw, but not a field to fix" {
  (title, ban) = each(("McDonald'sアプリ", "mcdonald's"), ("無\u{200b}料", "無料"))
  (english, banned) = (listing(1, title, ""), BanList(split(ban)))
  expect flaws_in(english, :title, Limits {}, banned) == [:banned_words(split(ban))]
  expect banned_whole_words(english, :title, banned).is_empty()
  expect fields_to_fix(english, Limits {}, banned) == 0
}
