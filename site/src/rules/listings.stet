// One language's listing in the store, and how its characters are counted.
import json { Json }
import unicode
import ./punctuation { without_word }
import ./words { Word, Wording, split }

pub table Field | label: Str {
  title         | "Title"
  subtitle      | "Subtitle"
  keywords      | "Keywords"
}

pub type Limit = Int where 1 <= it <= 4000, "Enter a whole number from 1 to 4,000."

// The defaults are the App Store's.
pub data Limits is Json { title: Limit = 30, subtitle: Limit = 30, keywords: Limit = 100 }

pub fn Limits.on_field(self, field: Field) -> Limit {
  match field {
    :title => @title
    :subtitle => @subtitle
    :keywords => @keywords
  }
}

// A listing's three fields at one time.
pub data Version is Json { title: Wording, subtitle: Wording, keywords: List<Word> }

// Reads the three fields as they were typed.
pub fn read_version(title: Str, subtitle: Str, keywords: Str) -> Version {
  Version {
    title: Wording(unicode.trim(title)),
    subtitle: Wording(unicode.trim(subtitle)),
    keywords: split(keywords),
  }
}

// A listing's own three fields are its draft.
pub data Listing is Json {
  key id: Int,
  language: Text,
  title: Wording,
  subtitle: Wording,
  keywords: List<Word>,
  pinned: List<Word> = [],
  // The markets in which this listing counts.
  market_ids: List<Int> = [],
  // What the store has, if that's been recorded.
  live_version: Version? = none,
}

pub fn Listing.with_fields(self, version: Version) -> Listing {
  Listing { ..self, title: version.title, subtitle: version.subtitle, keywords: version.keywords }
}

// The listing with its live fields in place of the draft's, so that any rule can judge them.
pub fn Listing.as_live(self) -> Listing? { @with_fields(try @live_version) }

// A keyword field as it's pasted into the store.
pub fn keyword_text(keywords: [Word]) -> Text { keywords.join(",") }

pub fn keyword_length(keywords: [Word]) -> Int {
  claim result == keywords.join(",").char_count()

  keyword_text(keywords).char_count()
}

pub fn Listing.text_of(self, field: Field) -> Text {
  match field {
    :title => @title.text
    :subtitle => @subtitle.text
    :keywords => keyword_text(@keywords)
  }
}

pub fn Listing.live_text_of(self, field: Field) -> Text { @as_live()?.text_of(field) else "" }

pub fn Listing.words_in(self, field: Field) -> [Word] {
  match field {
    :title => @title.words
    :subtitle => @subtitle.words
    :keywords => @keywords
  }
}

pub fn Listing.length_of(self, field: Field) -> Int { @text_of(field).char_count() }

// Whether a word is in one of the two fields that people see.
pub fn Listing.shows(self, word: Word) -> Bool {
  @title.words.has(word) or @subtitle.words.has(word)
}

pub fn Listing.holds(self, word: Word) -> Bool { @shows(word) or @keywords.has(word) }

pub fn Listing.set_pinned(edit self, word: Word, is_pinned: Bool) {
  claim @pinned.has(word) == is_pinned
  claim every other in old @pinned { other == word or @pinned.has(other) }
  claim every other in @pinned { other == word or (old @pinned).has(other) }
  claim self == Listing { ..old self, pinned: @pinned }

  @pinned.retain(other => other != word)
  if is_pinned { @pinned.push(word) }
}

// The pins on words that an edit has taken out, which go when it's saved.
pub fn Listing.lost_pins(self) -> List<Word> { @pinned.filter(word => not @holds(word)) }

pub fn Listing.without_lost_pins(self) -> Listing {
  Listing { ..self, pinned: @pinned.filter(word => @holds(word)) }
}

pub spec fn Listing.copies_of(self, word: Word) -> Int {
  @title.words.count_of(word) + @subtitle.words.count_of(word) + @keywords.count_of(word)
}

// Takes out one copy of a word, given its position among its field's words.
pub fn Listing.without(self, field: Field, position: Size) -> Listing {
  require position < @words_in(field).size
  claim match field {
    :title => result == Listing { ..self, title: result.title }
      and result.title.words == @title.words.without(position)
    :subtitle => result == Listing { ..self, subtitle: result.subtitle }
      and result.subtitle.words == @subtitle.words.without(position)
    :keywords => result == Listing { ..self, keywords: result.keywords }
      and result.keywords == @keywords.without(position)
  }

  // The word is gone unless it had another copy. No other word goes with it, and none appears.
  spec removed = @words_in(field)[position]
  claim result.holds(removed) == (@copies_of(removed) > 1)
  claim every word: Word { word == removed or result.holds(word) == @holds(word) }

  proof copy_remains(@words_in(field), position)
  match field {
    :title => Listing { ..self, title: without_word(@title, position) }
    :subtitle => Listing { ..self, subtitle: without_word(@subtitle, position) }
    :keywords => Listing { ..self, keywords: @keywords[..position] + @keywords[position + 1..] }
  }
}

proof fn copy_remains(all: [Word], position: Int) {
  require 0 <= position < all.size
  claim all.count_of(all[position]) >= 1
  claim all.without(position).has(all[position]) == (all.count_of(all[position]) > 1)
}
