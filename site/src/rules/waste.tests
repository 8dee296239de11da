import ./fixtures { Sketch, app_of, listing, mexico, phrase, us }
import ./words { split }

fn verdicts(app: App, banned: Str = "") -> List<Text> {
  judge(app, app.listings[0], BanList(split(banned))).map(it => "{it.word} {it.verdict.name}")
}

test "each word gets the verdict that fits it" {
  app = app_of(
    [listing(1, "Sleep", "rain,sleep,fan,white,lluvia,free"), listing(2, "Fan", "noise")],
    [
      phrase("sleep rain", 1),
      phrase("fan", 1),
      phrase("white noise", 1),
      phrase("lluvia", 1, [mexico]),
      phrase("free", 1),
    ],
  )
  expect verdicts(app, banned: "free") == [
    "sleep earning", "rain earning", "sleep repeated", "fan backup", "white stranded",
    "lluvia unused", "free banned",
  ]
}

test "a word earns its place if just one market depends on it" {
  app = app_of(
    [listing(1, "", "fan", [us, mexico]), listing(2, "Fan", "")],
    [phrase("fan", 1, [us, mexico])],
  )
  expect verdicts(app) == ["fan earning"]
}

test "waste counts separators, and leaves out a word that's pinned" {
  english = listing(1, "Drift", "rain,zen,spa,rain", pinned: "spa rain")
  judged = judge(app_of([english], [phrase("rain", 1)]), english, BanList([]))
  expect wasted_characters(english, judged) == "Drift".size + "zen,".size + ",rain".size
}

test "removing a keyword loses something exactly when it's earning and has no copy" (
  sketch: Sketch,
) {
  app = sketch.app()
  first = app.listings[0]
  for it in judge(app, first, BanList([])) {
    if it.field != :keywords { continue }
    change = coverage.effect(app, app.listings_with(first.without(it.field, it.position)))
    is_only_copy = first.keywords.count(word => word == it.word) == 1
    expect change.lost.is_empty() != (it.verdict == :earning and is_only_copy)
  }
}
