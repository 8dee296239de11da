// Draws a field as a row of boxes, one for each character that the store allows.
import icons { Icon }
import unicode
import ../rules/listings { Field, Listing }
import ../rules/waste { Judged, Verdict }
import ../rules/words

// A limit can be in the thousands, and that many empty boxes would tell nobody anything.
const max_empty_boxes = 200

data Tile { text: Text, judged: Judged? }

fn tiles(text: Str, judged: [Judged]) -> List<Tile> {
  var all = List<Tile>(), position = 0
  for piece in words.pieces(text) {
    if piece.word is none {
      all.push(Tile { text: piece.text, judged: none })
    } else {
      all.push(Tile { text: piece.text, judged: judged[position] })
      position += 1
    }
  }

  all
}

fn description(it: Judged) -> Text {
  pin = if it.is_pinned { ", pinned" } else { "" }
  "{it.word} in {it.field.name}, {it.verdict.name}{pin}"
}

pub view Strip(
  listing: Listing,
  field: Field,
  limit: Int,
  judged: [Judged],
  chosen: Judged?,
  on.choose: Judged,
) {
  live empty_boxes = (limit - listing.length_of(field)).clamp(0, max_empty_boxes)

  <div class="strip" dir="auto">
    for i, tile in tiles(listing.text_of(field), judged.filter(it => it.field == field)) key i {
      if tile.judged is some(it) {
        <button
          class="plain word {it.verdict.name}"
          aria-label={description(it)}
          aria-expanded={it == chosen}
          on.click={on.choose(it)}
        >
          <Letters text={tile.text}/>
          if it.is_pinned { <i class="pin"><Icon name={icons.pin}/></i> }
        </button>
      } else {
        <Letters text={tile.text}/>
      }
    }
    for _ in 0..@empty_boxes { <span class="box free"></span> }
  </div>
}

view Letters(text: Str) {
  // Arabic letters join up, and can't be read in separate boxes.
  if text.chars.any(char => unicode.script(char) == :arabic) {
    <span class="box" aria-hidden="true" style.width="calc(var(--box-width) * {text.char_count()})">
      {text}
    </span>
    return
  }

  for i, letter in unicode.graphemes(text).list() key i {
    <span class="box" aria-hidden="true">{letter}</span>
  }
}

pub view Counter(length: Int, limit: Int) {
  <span class="counter" class.over={length > limit}>
    if length > limit {
      "{length} of {limit}, {length - limit} over"
    } else {
      "{length} of {limit}, {limit - length} left"
    }
  </span>
}

pub view Legend() {
  <ul class="legend" aria-label="What the colors mean">
    for verdict in Verdict.all {
      <li tabindex="0" data-tip={verdict.meaning}>
        <span class="swatch {verdict.name}"></span>{verdict.label}
      </li>
    }
  </ul>
}
