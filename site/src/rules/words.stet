// What counts as a word. Every other rule compares words that were read here.
import unicode

const zero_width_space: Char = '\u{200b}'
const zero_width_non_joiner: Char = '\u{200c}'
const tatweel: Char = '\u{640}'
const keycap: Char = '\u{20e3}'

// A run of letters and digits, and perhaps an ending: a straight apostrophe and one letter. It's in
// lower case, with its accents composed. So two spellings of the same word are always equal, even
// if one came from a file that was edited by hand.
pub type Word = Text where is_word(it), "must be one word, in lower case"

// A stretch of text as it was typed: either one word, or what stands between two words.
pub data Piece { text: Text, word: Word? }

fn is_word(text: Str) -> Bool {
  if is_plain_word(text) { return true }
  (stem, some(ending)) = text.cut('\'') else return false
  is_plain_word(stem) and is_plain_word(ending) and is_one_letter(ending)
}

fn is_plain_word(text: Str) -> Bool {
  not text.is_empty() and text.chars.all(is_word_char) and normalized(text) == text
}

// Not every accent can be composed with its letter.
fn is_one_letter(text: Str) -> Bool {
  bare = unicode.split_suffix_where(text, is_mark).0
  bare.char_count() == 1 and bare.chars.all(unicode.is_letter)
}

fn is_mark(char: Char) -> Bool { unicode.mark_category(char) is not none }

// Unicode counts the invisible selector that follows many emoji as a mark, like an accent.
fn is_word_char(char: Char) -> Bool {
  unicode.is_word_char(char) and not unicode.is_default_ignorable(char)
}

// Left to itself, the Turkish İ would become an i with a second dot.
fn normalized(text: Str) -> Text {
  unicode.nfc(unicode.lower(unicode.nfc(text).replace("İ", "i")))
}

// Text from a web page often has invisible characters, such as soft hyphens.
pub fn visible(text: Str) -> Text {
  unicode.split_where(text, unicode.is_default_ignorable).join("")
}

// Whether a character that follows `word`, and starts `rest`, is an invisible part of that word.
fn is_hidden_in(word: Str, char: Char, rest: Str) -> Bool {
  // The only such letters are the Hangul fillers, which are drawn as blanks.
  if not unicode.is_default_ignorable(char) or unicode.is_letter(char) { return false }

  // A selector makes an emoji of the letter ℹ, or of a digit on a keycap.
  next = unicode.split_prefix_where(rest, unicode.is_default_ignorable).1
  if word.ends_with("ℹ") or next.starts_with("{keycap}") { return false }

  // Thai marks the end of a word with the first of these, and Persian with the second.
  around = "{word}{unicode.first_graphemes(next, 1)}"
  if char == zero_width_space { return not has_unspaced_script(around) }
  char != zero_width_non_joiner or not around.chars.any(it => unicode.script(it) == :arabic)
}

// Cuts text at the edges of its words. Put together again, the pieces are the text.
pub fn pieces(text: Str) -> List<Piece> {
  var runs = List<Text>(), was_in_word = false
  for (at, char) in unicode.char_indices(text) {
    is_in_word =
      is_word_char(char) or (was_in_word and is_hidden_in(runs[runs.size - 1], char, text[at..]))
    if runs.is_empty() or is_in_word != was_in_word { runs.push("") }
    runs[runs.size - 1].push_char(char)
    was_in_word = is_in_word
  }

  var all = List<Piece>()
  for run in runs {
    all.push(Piece { text: run, word: Word.of(normalized(visible(run))) })
    if all is [.., stem, gap, ending] and as_one_word(stem, gap.text, ending) is some(whole) {
      all.truncate(all.size - 3)
      all.push(whole)
    }
  }

  all
}

// Joins a word, an apostrophe and one last letter, as in "children's".
fn as_one_word(stem: Piece, gap: Str, ending: Piece) -> Piece? {
  rest = try (gap.strip_prefix("'") else gap.strip_prefix("’"))
  if not rest.chars.all(char => is_hidden_in(stem.text, char, ending.text)) { return none }

  word = try Word.of("{try stem.word}'{try ending.word}")
  Piece { text: "{stem.text}{gap}{ending.text}", word }
}

pub fn split(text: Str) -> List<Word> { pieces(text).filter_map(piece => piece.word) }

// Keeps the first of each word.
pub fn distinct(words: [Word]) -> List<Word> {
  claim every word in words { result.has(word) }
  claim every word in result { words.has(word) }
  claim every later in 0..result.size {
    every earlier in 0..later { result[earlier] != result[later] }
  }

  var firsts = List<Word>()
  for word in words {
    if not firsts.has(word) { firsts.push(word) }
  }

  firsts
}

// Text that people read, such as a title, together with its words. Only the text is saved.
pub type Wording { pub readonly text: Text, pub readonly words: List<Word> }
  claim @words == split(@text)

pub fn Wording.new(text: Str) -> Wording { Wording { text, words: split(text) } }

pub Wording is StandIn {
  fn stand_in(self) -> Text { @text }

  fn from_stand_in(take text: Text) -> Wording? { Wording(text) }
}

// A client's banned words, ready to be looked up. Folding a word is slow outside ASCII, so each ban
// is folded just once, here. Only the words are saved.
pub type BanList {
  pub readonly words: List<Word>,
  listed: Set<Text>,
  folded: Set<Text>,
  are_ascii: Bool,
}
  claim every text: Text {
    @listed.has(text) == any ban in @words { ban == text }
  }
  claim @are_ascii == every ban in @words { ban.is_ascii() }

pub fn BanList.new(words: [Word]) -> BanList {
  claim result.words == words

  BanList {
    words,
    listed: Set.of(words.map(ban => Text(ban))),
    folded: Set.of(words.map(ban => folded(ban)).filter(ban => not ban.is_empty())),
    are_ascii: words.all(ban => ban.is_ascii()),
  }
}

pub BanList is StandIn {
  fn stand_in(self) -> List<Word> { @words }

  fn from_stand_in(take words: List<Word>) -> BanList? { BanList(words) }
}

// A ban is on a whole word, with any ending, so a ban on "free" catches "free's" and allows
// "freedom". But Chinese, Korean, Thai and others run their words together, so there a ban also
// catches any run that has the word in it.
pub fn is_banned(word: Word, banned: BanList) -> Bool {
  spec is_listed = any ban in banned.words { ban == word or ban == word.cut('\'').0 }
  claim if is_listed { result }

  // Several rules let off a phrase that has a banned word, so a ban mustn't reach too far.
  claim if word.is_ascii() and (every ban in banned.words { ban.is_ascii() }) {
    result == is_listed
  }

  stem = word.cut('\'').0
  if banned.listed.has(word) or banned.listed.has(stem) { return true }
  if word.is_ascii() and banned.are_ascii { return false }
  reads_as_a_ban(word, banned) or (stem != word and reads_as_a_ban(stem, banned))
}

// Whether a word is a ban that's spelled another way, or run together with something else.
fn reads_as_a_ban(word: Str, banned: BanList) -> Bool {
  // Folding can merge a bare Korean letter into the syllable before it, and so hide the ban.
  if word.chars.any(is_korean) and banned.words.any(ban => word.contains(ban)) { return true }

  whole = folded(word)
  if word.chars.any(runs_together) { return banned.folded.any(ban => whole.contains(ban)) }

  // Unicode counts these two emoji as parts of a word.
  parts = unicode.split_where(word, char => char == keycap or char == 'ℹ')
  banned.folded.has(whole) or parts.any(part => part != word and banned.folded.has(folded(part)))
}

pub spec fn has_no_ban(words: [Word], banned: BanList) -> Bool {
  every word in words { not is_banned(word, banned) }
}

// The banned words that a reader would see in a title or a subtitle, even those that it's split in
// the middle of: at an invisible break, or at an apostrophe whose "s" runs on, as in
// "Calm'sアプリ".
pub fn banned_in(wording: Wording, banned: BanList) -> List<Word> {
  claim every word in result { is_banned(word, banned) }
  claim every word in wording.words + split(visible(wording.text)) {
    if is_banned(word, banned) { result.has(word) }
  }

  seen = visible(wording.text)
  parts = unicode.split_where(seen, char => runs_together(char) or char == 'ℹ')
  with_endings = split(unicode.nfkc(parts.join(" "))).filter(word => word.has('\''))
  distinct((wording.words + split(seen) + with_endings).filter(word => is_banned(word, banned)))
}

// Lower case alone can't tell that FUSSBALL is fußball, that IŞIK is ışık, or that ＦＲＥＥ is
// free. A tatweel only stretches an Arabic word.
fn folded(text: Str) -> Text {
  without_greek_accents(unicode.upper(unicode.nfkc(text)).replace("{tatweel}", ""))
}

// Greek drops its accents when it's written in capitals.
fn without_greek_accents(text: Str) -> Text {
  if text.is_ascii() or not text.chars.any(is_greek) { return text }

  var bare = "", is_after_greek = false
  for char in unicode.nfd(text).chars {
    if is_after_greek and unicode.mark_category(char) == :nonspacing_mark { continue }
    is_after_greek = is_greek(char)
    bare.push_char(char)
  }

  unicode.nfc(bare)
}

fn is_greek(char: Char) -> Bool { unicode.script(char) == :greek }

// Korean has spaces, but leaves them out of compounds.
fn runs_together(char: Char) -> Bool { is_unspaced(char) or is_korean(char) }

fn is_korean(char: Char) -> Bool { unicode.script(char) == :hangul }

fn has_unspaced_script(word: Str) -> Bool { not word.is_ascii() and word.chars.any(is_unspaced) }

fn is_unspaced(char: Char) -> Bool {
  unicode.script(char) is :han | :hiragana | :katakana | :thai | :lao | :khmer | :myanmar
}
