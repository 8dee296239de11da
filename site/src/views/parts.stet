// Small pieces that several screens draw.
import unicode
import ../rules/changes { Status }
import ../rules/words { Word, pieces }

pub view CoverageBar(percent: Int) {
  <span class="coverage-bar">
    <span class="track"><span style.width="{percent}%"></span></span>
    "{percent}%"
  </span>
}

pub view StatusBadge(status: Status) {
  <span
    class="badge live-status"
    class.success={status == :is_live}
    class.warning={status == :changed}
  >
    {status.label}
  </span>
}

pub view AppIcon(name: Str, id: Int) {
  <span
    class="app-icon"
    aria-hidden="true"
    style.background-color="hsl({id % 360 * 137 + 95} 42% 40%)"
  >
    {unicode.upper(unicode.first_graphemes(name, 1))}
  </span>
}

pub view Counter(length: Int, limit: Int) {
  <span class="counter" class.over={length > limit}>
    if length > limit {
      "{length} of {limit}, {length - limit} over"
    } else {
      "{length} of {limit}, {limit - length} left"
    }
  </span>
}

// Draws a text as it was typed, with `mark` around some of its words. Keywords have no spaces, so
// a field needs `wraps_at_punctuation`.
pub view MarkedText(
  text: Str,
  is_marked: fn(Word) -> Bool,
  wraps_at_punctuation: Bool = false,
  mark: view(Str),
) {
  for i, piece in pieces(text) key i {
    if piece.word is some(word) and is_marked(word) { mark(piece.text) } else { {piece.text} }
    if wraps_at_punctuation and piece.word is none { <wbr/> }
  }
}

// A line of a <dl> about a field.
pub view FieldLine(label: Str, children: view(), ...dd) {
  <dt>{label}</dt>
  <dd ...>children()</dd>
}

pub view FieldText(label: Str, text: Str, struck: [Word] = []) {
  if text.is_empty() {
    <FieldLine label={label} class="muted">"Nothing"</FieldLine>
    return
  }

  <FieldLine label={label} class="text" dir="auto">
    <MarkedText text={text} is_marked={word => struck.has(word)} wraps_at_punctuation>
      view mark(word) { <del>{word}</del> }
    </MarkedText>
  </FieldLine>
}
