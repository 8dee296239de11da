// Judges what each word in a listing does for the space that it takes.
import ./apps { App }
import ./ban_list { BanList, is_banned }
import ./coverage { covers, is_up_to, is_wanted_of }
import ./listings { Field, Listing }
import ./words { Word }

pub table Verdict | label: Str | meaning: Str {
  earning         | "Earning"  | "Part of a phrase that only this listing covers in some market."
  backup          | "Backup"   | "Another listing covers the same phrases in the same markets."
  stranded        | "Stranded" | "In a wanted phrase whose other words this listing doesn't all hold."
  unused          | "Unused"   | "In no phrase that's wanted where this listing counts."
  repeated        | "Repeated" | "Already in this listing, where once is enough."
  banned          | "Banned"   | "On the client's list of banned words."
}

// One copy of a word. `position` is its place among its field's words.
pub data Judged { field: Field, position: Size, word: Word, verdict: Verdict, is_pinned: Bool }

// A pin says that a word is there on purpose, though that doesn't excuse a ban or a repeat.
pub fn Judged.is_waste(self) -> Bool {
  match @verdict {
    :earning | :backup => false
    :stranded | :unused => not @is_pinned
    :repeated | :banned => true
  }
}

// What a word does for coverage, apart from whether it's banned or repeated.
fn usefulness(app: App, listing: Listing, word: Word) -> Verdict {
  if is_earning(app, listing, word) { return :earning }
  if is_helping(app, listing, word) { return :backup }

  is_wanted = app.phrases.any(it => it.wording.words.has(word) and is_wanted_of(listing, app, it))
  if is_wanted { :stranded } else { :unused }
}

// Whether some market would lose a phrase if the listing didn't hold the word.
pub fn is_earning(app: App, listing: Listing, word: Word) -> Bool {
  app.phrases.any(phrase => {
    phrase.wording.words.has(word)
      and covers(listing, phrase)
      and app.markets.any(market => is_up_to(listing, app, phrase, market))
  })
}

// Whether the word is part of a wanted phrase that the listing covers.
pub fn is_helping(app: App, listing: Listing, word: Word) -> Bool {
  app.phrases.any(phrase => {
    phrase.wording.words.has(word)
      and covers(listing, phrase)
      and is_wanted_of(listing, app, phrase)
  })
}

pub fn verdict(
  app: App,
  listing: Listing,
  banned: BanList,
  word: Word,
  is_repeat: Bool,
) -> Verdict {
  if is_banned(word, banned) { return :banned }
  if is_repeat { :repeated } else { usefulness(app, listing, word) }
}

// Of several copies of a word, the first is the one that counts, going from the title down.
pub fn judge(app: App, listing: Listing, banned: BanList) -> List<Judged> {
  // A word's card acts on its position, and won't remove a word that's marked as pinned.
  claim every it in result {
    listing.words_in(it.field).get(it.position) == it.word
      and it.is_pinned == listing.pinned.has(it.word)
      and (it.verdict == :banned) == is_banned(it.word, banned)
  }

  var judged = List<Judged>()
  for field in Field.all {
    for position, word in listing.words_in(field) {
      is_repeat = judged.any(earlier => earlier.word == word)
      judged.push(Judged {
        field,
        position,
        word,
        verdict: verdict(app, listing, banned, word, is_repeat),
        is_pinned: listing.pinned.has(word),
      })
    }
  }

  judged
}

// A wasted word also wastes a comma or a space, unless nothing else is in its field.
pub fn wasted_characters(listing: Listing, judged: [Judged]) -> Int {
  Field.all.sum(field => {
    wasted = judged.filter(it => it.field == field and it.is_waste())
    min(wasted.sum(it => it.word.char_count() + 1), listing.length_of(field))
  })
}
