import test_tabs { BrowserTab, css, open_tab }
import ../rules/fixtures { app_of, listing, phrase }
import ./steps { from_the_left, open_app, save_fields }

with test_tabs

// A field's boxes from left to right, without the blank ones. An Arabic word is one box.
fn boxes(tab: BrowserTab, field: Field) -> Text {
  from_the_left(tab, ".field-{field.name} .box:not(.free)").join("")
}

fn backward(text: Str) -> Text { unicode.graphemes(text).list().reversed().join("") }

test "a field that mixes directions reads as it was typed" {
  set_time_limit(120s)

  tab = open_tab("/?app=1")
  tab.resize(each(1280, 412), 800)
  save_fields(tab, "Edit listing", "Drift: צלילי שינה", "نوم هادئ 24/7 iPhone", "גשם,dog,live,2048")
  expect boxes(tab, :title) == "Drift:{backward("צלילישינה")}"
  expect boxes(tab, :subtitle) == "iPhone24/7{"هادئ"}{"نوم"}"
  expect boxes(tab, :keywords) == "dog,live,2048,{backward("גשם")}"
  expect tab.texts(css(".listing-fields .counter"))
    == ["17 of 30, 13 left", "20 of 30, 10 left", "17 of 100, 83 left"]
  expect not tab.overflows_horizontally(css("html"))

  tab.click("dog in keywords, unused")
  expect tab.texts(css(".word-card strong")) == ["dog"]
}

test "a word is chosen by the keyboard too, and pinning it moves nothing" {
  set_time_limit(120s)

  tab = open_app(app_of([listing(1, "نوم 24/7 (مطر) Drift", "")], []))
  before = boxes(tab, :title)
  for (word, key) in [("24", "enter"), ("7", "space")] {
    tab.press_in("{word} in title, unused", key)
    tab.click("Pin")
    expect tab.is_visible("{word} in title, unused, pinned") and boxes(tab, :title) == before
  }
}

test "a field in one direction reads that way, whatever invisible mark it starts with" {
  set_time_limit(120s)

  tab = open_app(app_of([listing(1, "\u{200f}Rain Sounds", "גשם,ים", subtitle: "نوم هادئ")], []))
  expect boxes(tab, :title).replace("\u{200f}", "") == "RainSounds"
  expect boxes(tab, :subtitle) == "{"هادئ"}{"نوم"}"
  expect boxes(tab, :keywords) == backward("גשם,ים")
}

// A number has no direction of its own, and goes with the word before it.
table Kind | stem: Str | is_from_right: Bool? {
  latin    | "dog"     | false
  hebrew   | "גשם"     | true
  arabic   | "نوم"     | true
  number   | "20"      | none
}

// The last letter tells a word from the others of its kind.
fn word_of(kind: Kind, at: Size) -> Text {
  endings = match kind {
    :latin => "abc"
    :hebrew => "אבג"
    :arabic => "دلر"
    :number => "456"
  }

  "{kind.stem}{unicode.graphemes(endings).list()[at]}"
}

fn typed(kinds: [Kind]) -> Text {
  List.filled_by(kinds.size, at => word_of(kinds[at], at)).join(" ")
}

// The words' positions, as a reader finds them from left to right. The first word that has a
// direction gives the line its own, and each stretch of words goes its own way within that.
fn reading_order(kinds: [Kind]) -> List<Size> {
  is_line_from_right = kinds.filter_map(kind => kind.is_from_right).first() else false
  var stretches = List<List<Size>>(), was_from_right = is_line_from_right
  for at, kind in kinds {
    is_from_right = kind.is_from_right else was_from_right
    if at == 0 or is_from_right != was_from_right { stretches.push([]) }
    edit stretch = stretches[stretches.size - 1]
    stretch.insert(if is_from_right { 0 } else { stretch.size }, at)
    was_from_right = is_from_right
  }

  if is_line_from_right { stretches.reverse() }
  stretches.flat_map(stretch => stretch)
}

fn as_boxes(kinds: [Kind]) -> Text {
  reading_order(kinds)
    .map(at => if kinds[at] == :hebrew {
      backward(word_of(:hebrew, at))
    } else {
      word_of(kinds[at], at)
    })
    .join("")
}

test "any three words and numbers read rightly, whichever way each of them goes" {
  set_time_limit(120s)

  first = Kind.all[each(0..Kind.all.size)]
  lines: List<List<Kind>> =
    Kind.all.flat_map(second => Kind.all.map(third => [first, second, third]))
  listings =
    List.filled_by(8, id => listing(id, typed(lines[id]), "", subtitle: typed(lines[id + 8])))
  tab = open_app(app_of(listings, []))
  for id in 0..8 {
    tab.click("Language {id}")
    expect boxes(tab, :title) == as_boxes(lines[id])
    expect boxes(tab, :subtitle) == as_boxes(lines[id + 8])
  }
}

test "the words of a phrase that's one word away stand in their order too" {
  set_time_limit(120s)

  kinds: List<Kind> = each([:latin, :hebrew, :arabic], [:hebrew, :latin, :number])
  tab = open_app(app_of([listing(1, typed(kinds[..2]), "")], [phrase(typed(kinds), 1)]))
  tab.visit("/")
  expect from_the_left(tab, ".tiles > *") == reading_order(kinds).map(at => word_of(kinds[at], at))
}
