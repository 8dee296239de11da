// What counts as a word. Every other rule compares words that were read here.
import unicode

const zero_width_space: Char = '\u{200b}'
const zero_width_non_joiner: Char = '\u{200c}'

// Unicode counts these two as parts of a word, though they're mostly seen in emoji.
pub const keycap: Char = '\u{20e3}'
pub const information_sign: Char = 'ℹ'

// A run of letters and digits, and perhaps an ending: a straight apostrophe and one letter. It's in
// lower case, with its accents composed. So two spellings of the same word are always equal, even
// if one came from a file that was edited by hand.
pub type Word = Text where is_word(it), "must be one word, in lower case"

// A stretch of text as it was typed: either one word, or what stands between two words.
pub data Piece { text: Text, word: Word? }

fn is_word(text: Str) -> Bool {
  if is_plain_word(text) { return true }
  (stem, some(ending)) = text.cut('\'') else return false
  is_plain_word(stem) and is_plain_word(ending) and is_one_letter(ending)
}

fn is_plain_word(text: Str) -> Bool {
  not text.is_empty() and text.chars.all(is_word_char) and normalized(text) == text
}

// Not every accent can be composed with its letter.
fn is_one_letter(text: Str) -> Bool {
  bare = unicode.split_suffix_where(text, is_mark).0
  bare.char_count() == 1 and bare.chars.all(unicode.is_letter)
}

fn is_mark(char: Char) -> Bool { unicode.mark_category(char) is not none }

// Unicode counts the invisible selector that follows many emoji as a mark, like an accent.
fn is_word_char(char: Char) -> Bool {
  unicode.is_word_char(char) and not unicode.is_default_ignorable(char)
}

// Left to itself, the Turkish İ would become an i with a second dot.
fn normalized(text: Str) -> Text {
  unicode.nfc(unicode.lower(unicode.nfc(text).replace("İ", "i")))
}

// Text from a web page often has invisible characters, such as soft hyphens.
pub fn visible(text: Str) -> Text {
  unicode.split_where(text, unicode.is_default_ignorable).join("")
}

// Whether a character that follows `word`, and starts `rest`, is an invisible part of that word.
fn is_hidden_in(word: Str, char: Char, rest: Str) -> Bool {
  // The only such letters are the Hangul fillers, which are drawn as blanks.
  if not unicode.is_default_ignorable(char) or unicode.is_letter(char) { return false }

  // A selector makes an emoji of the information sign, or of a digit on a keycap.
  next = unicode.split_prefix_where(rest, unicode.is_default_ignorable).1
  if word.ends_with("{information_sign}") or next.starts_with("{keycap}") { return false }

  // Thai marks the end of a word with the first of these, and Persian with the second.
  around = "{word}{unicode.first_graphemes(next, 1)}"
  if char == zero_width_space { return not has_unspaced_script(around) }
  char != zero_width_non_joiner or not around.chars.any(it => unicode.script(it) == :arabic)
}

// Cuts text at the edges of its words. Put together again, the pieces are the text.
pub fn pieces(text: Str) -> List<Piece> {
  var runs = List<Text>(), was_in_word = false
  for (at, char) in unicode.char_indices(text) {
    is_in_word =
      is_word_char(char) or (was_in_word and is_hidden_in(runs[runs.size - 1], char, text[at..]))
    if runs.is_empty() or is_in_word != was_in_word { runs.push("") }
    runs[runs.size - 1].push_char(char)
    was_in_word = is_in_word
  }

  var all = List<Piece>()
  for run in runs {
    all.push(Piece { text: run, word: Word.of(normalized(visible(run))) })
    if all is [.., stem, gap, ending] and as_one_word(stem, gap.text, ending) is some(whole) {
      all.truncate(all.size - 3)
      all.push(whole)
    }
  }

  all
}

// Joins a word, an apostrophe and one last letter, as in "children's".
fn as_one_word(stem: Piece, gap: Str, ending: Piece) -> Piece? {
  rest = try (gap.strip_prefix("'") else gap.strip_prefix("’"))
  if not rest.chars.all(char => is_hidden_in(stem.text, char, ending.text)) { return none }

  word = try Word.of("{try stem.word}'{try ending.word}")
  Piece { text: "{stem.text}{gap}{ending.text}", word }
}

pub fn split(text: Str) -> List<Word> { pieces(text).filter_map(piece => piece.word) }

// Keeps the first of each word.
pub fn distinct(words: [Word]) -> List<Word> {
  claim every word in words { result.has(word) }
  claim every word in result { words.has(word) }
  claim every later in 0..result.size {
    every earlier in 0..later { result[earlier] != result[later] }
  }

  var firsts = List<Word>()
  for word in words {
    if not firsts.has(word) { firsts.push(word) }
  }

  firsts
}

// Text that people read, such as a title, together with its words. Only the text is saved.
pub type Wording { pub readonly text: Text, pub readonly words: List<Word> }
  claim @words == split(@text)

pub fn Wording.new(text: Str) -> Wording { Wording { text, words: split(text) } }

pub Wording is StandIn {
  fn stand_in(self) -> Text { @text }

  fn from_stand_in(take text: Text) -> Wording? { Wording(text) }
}

fn has_unspaced_script(word: Str) -> Bool { not word.is_ascii() and word.chars.any(is_unspaced) }

pub fn is_unspaced(char: Char) -> Bool {
  unicode.script(char) is :han | :hiragana | :katakana | :thai | :lao | :khmer | :myanmar
}
