// Reads a list of phrases that was typed, or pasted from two columns of a spreadsheet.
import unicode
import ./apps { App, Phrase, Score }
import ./words { Wording }

pub data Entry { wording: Wording, score: Score? }
pub data PhraseList { entries: List<Entry> = [], unreadable_lines: List<Int> = [] }

pub fn read_list(text: Str) -> PhraseList {
  var list = PhraseList {}
  for index, line in text.lines() {
    if unicode.trim(line).is_empty() { continue }
    if read_entry(line) is some(entry) {
      list.entries.push(entry)
    } else {
      list.unreadable_lines.push(index + 1)
    }
  }

  list
}

fn read_entry(line: Str) -> Entry? {
  (text, rest) = if line.has('\t') { line.cut('\t') } else { cut_at_comma(line) }
  wording = Wording(unicode.trim(text))
  if wording.words.is_empty() { return none }

  digits = unicode.trim(rest else "")
  if digits.is_empty() { return Entry { wording, score: none } }
  Entry { wording, score: try Score.of(try digits.to_int()) }
}

// Each script has its own comma, and many countries' spreadsheets write a semicolon for one.
fn cut_at_comma(line: Str) -> (Str, Str?) {
  for char in line.chars {
    if ",，、､،;；؛".contains("{char}") { return line.cut_text("{char}") }
  }

  (line, none)
}

// A phrase that the app already has gains the markets, and keeps its score unless it's given one.
pub fn add_entries(edit app: App, entries: [Entry], usual_score: Score, market_ids: [Int]) {
  // No search is dropped or counted twice, and a phrase that isn't in the list is left alone.
  claim every entry in entries {
    any it in app.phrases { it.wording.words == entry.wording.words }
  }

  claim every added in (old app.phrases).size..app.phrases.size {
    every other in 0..added {
      app.phrases[other].wording.words != app.phrases[added].wording.words
    }
  }

  claim app.phrases.size >= (old app.phrases).size and every i, was in old app.phrases {
    app.phrases[i].wording == was.wording
      and (app.phrases[i] == was
        or any entry in entries { entry.wording.words == was.wording.words })
  }

  for entry in entries {
    new = Phrase { wording: entry.wording, score: usual_score, market_ids: [] }
    known = app.phrase(entry.wording) else new
    app.put_phrase(Phrase {
      wording: known.wording,
      score: entry.score else known.score,
      market_ids: known.market_ids + market_ids.filter(id => not known.market_ids.has(id)),
    })
  }
}
