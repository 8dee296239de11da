// A client's list of banned words, and which words it catches.
import unicode
import ./words { Word, Wording, distinct, information_sign, is_unspaced, keycap, split, visible }

const tatweel: Char = '\u{640}'

// A client's banned words, ready to be looked up. Folding a word is slow outside ASCII, so each ban
// is folded just once, here. Only the words are saved.
pub type BanList {
  pub readonly words: List<Word>,
  listed: Set<Text>,
  folded: Set<Text>,
  are_ascii: Bool,
}
  claim every text: Text {
    @listed.has(text) == any ban in @words { ban == text }
  }
  claim @are_ascii == every ban in @words { ban.is_ascii() }

pub fn BanList.new(words: [Word]) -> BanList {
  claim result.words == words

  BanList {
    words,
    listed: Set.of(words.map(ban => Text(ban))),
    folded: Set.of(words.map(ban => folded(ban)).filter(ban => not ban.is_empty())),
    are_ascii: words.all(ban => ban.is_ascii()),
  }
}

pub BanList is StandIn {
  fn stand_in(self) -> List<Word> { @words }

  fn from_stand_in(take words: List<Word>) -> BanList? { BanList(words) }
}

// The bans that someone has entered, and the entries that are refused for having no word.
pub data EnteredBans { words: List<Word>, refused: List<Text> }

// `entries` are what someone has made of the bans that were `shown`.
pub fn read_entries(shown: [Word], entries: [Text]) -> EnteredBans {
  refused = entries.filter(entry => split(entry).is_empty())

  // What's refused may be the correction of an older ban, which then has to stay.
  kept: List<Word> = if refused.is_empty() { [] } else { shown }
  EnteredBans { words: kept + entries.flat_map(entry => split(entry)), refused }
}

// A ban is on a whole word, with any ending, so a ban on "free" catches "free's" and allows
// "freedom". But Chinese, Korean, Thai and others run their words together, so there a ban also
// catches any run that has the word in it.
pub fn is_banned(word: Word, banned: BanList) -> Bool {
  spec is_listed = any ban in banned.words { ban == word or ban == word.cut('\'').0 }
  claim if is_listed { result }

  // Several rules let off a phrase that has a banned word, so a ban mustn't reach too far.
  claim if word.is_ascii() and (every ban in banned.words { ban.is_ascii() }) {
    result == is_listed
  }

  stem = word.cut('\'').0
  if banned.listed.has(word) or banned.listed.has(stem) { return true }
  if word.is_ascii() and banned.are_ascii { return false }
  reads_as_a_ban(word, banned) or (stem != word and reads_as_a_ban(stem, banned))
}

// Whether a word is a ban that's spelled another way, or run together with something else.
fn reads_as_a_ban(word: Str, banned: BanList) -> Bool {
  // Folding can merge a bare Korean letter into the syllable before it, and so hide the ban.
  if word.chars.any(is_korean) and banned.words.any(ban => word.contains(ban)) { return true }

  whole = folded(word)
  if word.chars.any(runs_together) { return banned.folded.any(ban => whole.contains(ban)) }

  // An emoji may be run together with the word.
  parts = unicode.split_where(word, char => char == keycap or char == information_sign)
  banned.folded.has(whole) or parts.any(part => part != word and banned.folded.has(folded(part)))
}

pub spec fn has_no_ban(words: [Word], banned: BanList) -> Bool {
  every word in words { not is_banned(word, banned) }
}

// Each of these words that's banned, once and in their order.
pub fn banned_among(all: [Word], banned: BanList) -> List<Word> {
  claim every word: Word {
    result.has(word) == (all.has(word) and is_banned(word, banned))
  }

  distinct(all.filter(word => is_banned(word, banned)))
}

// The banned words that a reader would see in a title or a subtitle, even those that it's split in
// the middle of: at an invisible break, or at an apostrophe whose "s" runs on, as in
// "Calm'sアプリ".
pub fn banned_in(wording: Wording, banned: BanList) -> List<Word> {
  claim every word in result { is_banned(word, banned) }
  claim every word in wording.words + split(visible(wording.text)) {
    if is_banned(word, banned) { result.has(word) }
  }

  seen = visible(wording.text)
  parts = unicode.split_where(seen, char => runs_together(char) or char == information_sign)
  with_endings = split(unicode.nfkc(parts.join(" "))).filter(word => word.has('\''))
  banned_among(wording.words + split(seen) + with_endings, banned)
}

// Lower case alone can't tell that FUSSBALL is fußball, that IŞIK is ışık, or that ＦＲＥＥ is
// free. A tatweel only stretches an Arabic word.
fn folded(text: Str) -> Text {
  without_greek_accents(unicode.upper(unicode.nfkc(text)).replace("{tatweel}", ""))
}

// Greek drops its accents when it's written in capitals.
fn without_greek_accents(text: Str) -> Text {
  if text.is_ascii() or not text.chars.any(is_greek) { return text }

  var bare = "", is_after_greek = false
  for char in unicode.nfd(text).chars {
    if is_after_greek and unicode.mark_category(char) == :nonspacing_mark { continue }
    is_after_greek = is_greek(char)
    bare.push_char(char)
  }

  unicode.nfc(bare)
}

fn is_greek(char: Char) -> Bool { unicode.script(char) == :greek }

// Korean has spaces, but leaves them out of compounds.
fn runs_together(char: Char) -> Bool { is_unspaced(char) or is_korean(char) }

fn is_korean(char: Char) -> Bool { unicode.script(char) == :hangul }
