// Takes a word out of a title or a subtitle, and tidies the marks and spaces that were around it.
import unicode
import ./words { Wording, pieces, visible }

// `position` is the word's place among the words.
pub fn without_word(wording: Wording, position: Size) -> Wording {
  require position < wording.words.size
  claim result.words == wording.words.without(position)

  var before = "", after = "", seen = 0
  for piece in pieces(wording.text) {
    if seen > position { after.add(piece.text) }
    if piece.word is not none { seen += 1 }
    if seen <= position { before.add(piece.text) }
  }

  (head, left) = unicode.split_suffix_where(before, is_filler)
  (right, tail) = unicode.split_prefix_where(after, is_filler)
  gap = if head.is_empty() or tail.is_empty() {
    invisible("{left}{right}")
  } else {
    closed_up(left, right)
  }

  // The shorter text is split afresh, so check that its other words haven't changed. If only
  // invisible characters are left between two of them, it may take a space to keep them apart.
  others = wording.words[..position] + wording.words[position + 1..]
  for space in ["", " "] {
    shorter = Wording(unicode.trim("{head}{gap}{space}{tail}"))
    if shorter.words == others { return shorter }
  }

  panic("taking out one word changed another")
}

// What stays of the marks and spaces on the two sides of a removed word. Their invisible characters
// all stay, since one may be part of an emoji or set the text's direction, but they decide nothing.
fn closed_up(left: Str, right: Str) -> Text {
  // A hyphen that joined the word to another goes with it. Of two, the second stays.
  if is_joint(left) { return "{invisible(left)}{right}" }
  if is_joint(right) { return "{left}{invisible(right)}" }

  if left.chars.any(is_separator) and right.chars.any(is_separator) {
    "{invisible(left)}{with_last_separator(right)}"
  } else {
    with_one_space(left, right)
  }
}

fn is_joint(side: Str) -> Bool {
  seen = visible(side)
  seen.char_count() == 1 and seen.chars.all(is_hyphen)
}

// Of the spaces on both sides of a gap, the later stays, since it may belong to a colon. A comma,
// colon or semicolon that had none before it moves up to the text.
fn with_one_space(before: Str, after: Str) -> Text {
  if visible(after).chars.first() is some(next) and (next.is_space() or is_close_mark(next)) {
    (head, blank) = unicode.split_suffix_where(before, is_blank)
    "{head}{invisible(blank)}{after}"
  } else {
    "{before}{after}"
  }
}

// Takes out all of a gap's separators but the last.
fn with_last_separator(gap: Str) -> Text {
  var seen = 0, kept = ""
  (earlier, last) = unicode.split_suffix_where(gap, char => {
    if is_separator(char) { seen += 1 }
    seen < 2
  })

  for blank in unicode.split_where(earlier, is_separator) { kept = with_one_space(kept, blank) }
  with_one_space(kept, last)
}

// The last of these is Hebrew's.
fn is_hyphen(char: Char) -> Bool { char is '-' | '\u{2010}' | '\u{2011}' | '\u{5be}' }

// A comma, colon or semicolon, in any script.
fn is_close_mark(char: Char) -> Bool {
  char is ',' | '，' | '、' | '､' | '،' | ':' | '：' | ';' | '；' | '؛'
}

fn is_separator(char: Char) -> Bool {
  is_hyphen(char) or is_close_mark(char) or char is '&' | '|' | '–' | '—'
}

fn is_blank(char: Char) -> Bool { char.is_space() or unicode.is_default_ignorable(char) }

fn is_filler(char: Char) -> Bool { is_separator(char) or is_blank(char) }

fn invisible(text: Str) -> Text {
  unicode.split_where(text, char => not unicode.is_default_ignorable(char)).join("")
}
