// Draws a field as a row of boxes, one for each character that the store allows.
import icons { Icon }
import unicode
import ../rules/listings { Field, Listing }
import ../rules/waste { Judged, Verdict }
import ../rules/words

// A limit can be in the thousands, and that many empty boxes would tell nobody anything.
const max_empty_boxes = 200

data Tile { text: Text, judged: Judged? }

fn tiles(text: Str, judged: [Judged]) -> List<Tile> {
  var all = List<Tile>(), position = 0
  for piece in words.pieces(text) {
    if piece.word is none {
      all.push(Tile { text: piece.text, judged: none })
    } else {
      all.push(Tile { text: piece.text, judged: judged[position] })
      position += 1
    }
  }

  all
}

fn description(it: Judged) -> Text {
  pin = if it.is_pinned { ", pinned" } else { "" }
  "{it.word} in {it.field.name}, {it.verdict.name}{pin}"
}

pub view Strip(
  listing: Listing,
  field: Field,
  limit: Int,
  judged: [Judged],
  chosen: Judged?,
  on.choose: Judged,
) {
  live empty_boxes = (limit - listing.length_of(field)).clamp(0, max_empty_boxes)

  <div class="strip" class.as-text={listing.text_of(field).chars.any(is_right_to_left)} dir="auto">
    for i, tile in tiles(listing.text_of(field), judged.filter(it => it.field == field)) key i {
      if tile.judged is some(it) {
        // A <button> would hide its letters' direction from the line that it's in.
        <span
          role="button"
          tabindex="0"
          class="word {it.verdict.name}"
          aria-label={description(it)}
          aria-expanded={it == chosen}
          on.click={on.choose(it)}
          on.keydown.enter.prevent={on.choose(it)}
          on.keydown.space.prevent={on.choose(it)}
        >
          <Letters text={tile.text}/>
          if it.is_pinned { <i class="pin"><Icon name={icons.pin}/></i> }
        </span>
      } else {
        <Letters text={tile.text}/>
      }
      <wbr/>
    }
    for _ in 0..@empty_boxes { <span class="box free"></span> }
  </div>
}

// The blocks that Unicode keeps for such scripts, and the invisible marks that turn a line around.
fn is_right_to_left(char: Char) -> Bool {
  char is '\u{590}'..='\u{8ff}' | '\u{fb1d}'..='\u{fdff}' | '\u{fe70}'..='\u{fefc}'
    or char is '\u{10800}'..='\u{10fff}' | '\u{1e800}'..='\u{1efff}'
    or char is '\u{200f}' | '\u{202b}' | '\u{202e}' | '\u{2067}'
}

view Letters(text: Str) {
  // Arabic letters join up, and can't be read in separate boxes.
  if text.chars.any(char => unicode.script(char) == :arabic) {
    <span class="box" aria-hidden="true" style.--letters="{text.char_count()}">{text}</span>
    return
  }

  for i, letter in unicode.graphemes(text).list() key i {
    <span class="box" aria-hidden="true">{letter}</span>
  }
}

pub view Legend() {
  <ul class="legend" aria-label="What the colors mean">
    for verdict in Verdict.all {
      <li tabindex="0" data-tip={verdict.meaning}>
        <span class="swatch {verdict.name}"></span>{verdict.label}
      </li>
    }
  </ul>
}
