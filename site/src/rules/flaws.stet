// What's wrong with a field: it's too long, or it has a banned word.
//
// A field's banned words are found in two ways, which are meant to differ. `flaws_in` guards what
// goes to the store, so it also finds one that's split in the middle, as in "McDonald'sアプリ".
// `banned_whole_words` finds only those that can be pressed, removed or cleaned up.
import ./ban_list { BanList, banned_among, banned_in, has_no_ban, is_banned }
import ./listings { Field, Limits, Listing }
import ./words { Word, Wording }

pub type Flaw = banned_words(List<Word>) | over(characters: Int)

// Two words with only an invisible break between them look like one, which may be banned.
pub spec fn is_free_of_bans(wording: Wording, banned: BanList) -> Bool {
  has_no_ban(wording.words, banned) and has_no_ban(words.split(words.visible(wording.text)), banned)
}

// Each field is named here, since the code could look up the wrong text or the wrong limit.
pub spec fn is_fit_to_send(
  listing: Listing,
  field: Field,
  limits: Limits,
  banned: BanList,
) -> Bool {
  match field {
    :title =>
      listing.title.text.char_count() <= limits.title and is_free_of_bans(listing.title, banned)
    :subtitle => listing.subtitle.text.char_count() <= limits.subtitle
      and is_free_of_bans(listing.subtitle, banned)
    :keywords => listing.keywords.join(",").char_count() <= limits.keywords
      and has_no_ban(listing.keywords, banned)
  }
}

pub spec fn is_true_of(
  flaw: Flaw,
  listing: Listing,
  field: Field,
  limits: Limits,
  banned: BanList,
) -> Bool {
  match flaw {
    :over(extra) => extra > 0 and match field {
      :title => listing.title.text.char_count() == limits.title + extra
      :subtitle => listing.subtitle.text.char_count() == limits.subtitle + extra
      :keywords => listing.keywords.join(",").char_count() == limits.keywords + extra
    }
    :banned_words(caught) => not caught.is_empty() and match field {
      :title => caught == banned_in(listing.title, banned)
      :subtitle => caught == banned_in(listing.subtitle, banned)
      :keywords => every word in caught { listing.keywords.has(word) and is_banned(word, banned) }
    }
  }
}

// Why a field can't be proposed, or put on a change sheet.
pub fn flaws_in(listing: Listing, field: Field, limits: Limits, banned: BanList) -> List<Flaw> {
  claim if result.is_empty() { is_fit_to_send(listing, field, limits, banned) }
  claim every flaw in result { is_true_of(flaw, listing, field, limits, banned) }

  caught = match field {
    :title => banned_in(listing.title, banned)
    :subtitle => banned_in(listing.subtitle, banned)
    :keywords => banned_among(listing.keywords, banned)
  }

  extra = characters_over(listing, field, limits)
  var found = List<Flaw>()
  if not caught.is_empty() { found.push(:banned_words(caught)) }
  if extra > 0 { found.push(:over(extra)) }
  found
}

fn characters_over(listing: Listing, field: Field, limits: Limits) -> Int {
  listing.length_of(field) - limits.on_field(field)
}

// The narrower rule, which a form's note, "Still in use" and the count of fields to fix go by.
pub fn banned_whole_words(listing: Listing, field: Field, banned: BanList) -> List<Word> {
  banned_among(listing.words_in(field), banned)
}

pub fn fields_to_fix(listing: Listing, limits: Limits, banned: BanList) -> Int {
  Field.all.count(field => {
    characters_over(listing, field, limits) > 0
      or not banned_whole_words(listing, field, banned).is_empty()
  })
}

// Ends a sentence about the field, as in "has the banned word “free”, and is 2 characters over".
pub fn described(found: [Flaw]) -> Text {
  found
    .map(flaw => match flaw {
      :banned_words([word]) => "has the banned word “{word}”"
      :banned_words(caught) => "has the banned words “{caught.join("”, “")}”"
      :over(characters) => "is {characters.with_noun("character", "characters")} over"
    })
    .join(", and ")
}
