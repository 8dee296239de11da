import ./fixtures { cleaned_title, comes_apart, listing }
import ./words { split }

test "taking a word out of any text leaves the other words" (a: Text, b: Text) {
  set_time_limit(480s)

  expect comes_apart("{a}rain{b} {a}")
}

test "a word can be taken out from between any separators, in any script" {
  gap = each(" ", "  ", "-", " & ", "\u{a0}", "、", "\u{200c}", "☁️", "=")
  word =
    each("zen", "İPEK", "ΎΠΝΟΣ", "\u{338}e\u{301}", "睡眠", "नींद", "5k", "\u{ad}a\u{ad}b\u{ad}")
  expect comes_apart("{word}{gap}{word}{gap}Rain{gap}{word}")
}

test "taking a word out closes its gap, and leaves no separator stranded" {
  wording = Wording("Wi-Fi: Sleep & Rain")
  expect List.filled_by(4, at => without_word(wording, at).text)
    == ["Fi: Sleep & Rain", "Wi: Sleep & Rain", "Wi-Fi & Rain", "Wi-Fi: Sleep"]
  expect without_word(Wording("Rain"), 0).text == ""
}

fn removing(word: Str, text: Str) -> Text {
  position = split(text).find(split(word)[0]) else panic("the text has the word")
  without_word(Wording(text), position).text
}

test removing {
  "Waves", "Rain, Waves & Stories"      => "Rain & Stories"
  "Waves", "Rain, Waves, Wind"          => "Rain, Wind"
  "Sleep", "Drift: Sleep"               => "Drift"
  "Drift", "Drift: Sleep"               => "Sleep"
  "Sleep", "Drift: Sleep Sounds"        => "Drift: Sounds"
  "Waves", "Rain & Waves, Wind"         => "Rain, Wind"
  "Waves", "Rain, & Waves Stories"      => "Rain, & Stories"
  "Menu", "Larder\u{a0}: Menu"          => "Larder"
  "Menu", "Larder, Menu\u{a0}: Recette" => "Larder\u{a0}: Recette"
  "Drift", "\u{200e}Drift: Sleep"       => "\u{200e}Sleep"
  "Rain", "- Rain -"                    => ""
  "Waves", "Rain. Waves! Wind"          => "Rain. ! Wind"
  "Waves", "-Rain -- Wind Waves Sea:"   => "-Rain -- Wind Sea:"
  "Waves", "Rain Waves, Wind"           => "Rain, Wind"
  "Sounds", "Sleep Sounds: Drift"       => "Sleep: Drift"
  "Waves", "Rain Waves & Wind"          => "Rain & Wind"
  "Menu", "Larder Menu : Recettes"      => "Larder : Recettes"
  "Waves", "Rain Waves, & Wind"         => "Rain, & Wind"
  "Waves", "Rain Waves,"                => "Rain"
  "Waves", "Rain Waves-Wind"            => "Rain Wind"
  "Waves", "Rain, Waves, & Wind"        => "Rain & Wind"
  "Waves", "Rain, Waves -- Wind"        => "Rain - Wind"
  "Free", "100%-Free Sleep"             => "100% Sleep"
  "Free", "Ad'Free-s"                   => "Ad' s"
  "Free", "Drift (Free)"                => "Drift ()"
}

test "of any two separators that a removal brings together, the second stays as it was typed" {
  marks = [",", ":", ";", "&", "|", "-", "–", "—", "，", "、", "､", "：", "；", "،", "؛"]
  for first in marks {
    for second in marks {
      for (a, b) in [("", ""), ("", " "), (" ", " "), ("\u{a0}", "  ")] {
        (left, right) = ("{a}{first}{b}", "{a}{second}{b}")

        // A hyphen that joins the word to the next goes with it.
        staying = if right == "-" { left } else { right }
        expect removing("Waves", "Rain{left}Waves{right}Wind") == "Rain{staying}Wind"
        expect removing("Waves", "Rain{left}Waves") == "Rain"
        expect removing("Waves", "Waves{right}Wind") == "Wind"
      }
    }
  }
}

test "no space is left before a comma, colon or semicolon that came straight after the word" {
  mark = each(",", ":", ";", "，", "、", "､", "：", "；", "،", "؛")
  for spaces in [" ", "  ", "\u{a0}", " \u{3000}"] {
    expect removing("Waves", "Rain{spaces}Waves{mark} Wind") == "Rain{mark} Wind"
    expect removing("Waves", "Rain{spaces}Waves{mark}Wind") == "Rain{mark}Wind"
    expect removing("Waves", "Rain{spaces}Waves {mark} Wind") == "Rain {mark} Wind"
  }
}

const all_marks = ",:;&|-‐‑־–—，、､：；،؛"
const hyphens = "-‐‑־"

// What stands on one side of a word: a few marks, spaces and invisible characters.
type Filler = space | hyphen | mark(u8) | invisible(Bool)
type Side = List<Filler> where it.size <= 4

fn side_text(side: Side) -> Text {
  marks = unicode.graphemes(all_marks).list()
  text = side
    .map(filler => match filler {
      :space => " "
      :hyphen => "-"
      :mark(choice) => marks[Int(choice) % marks.size]
      :invisible(is_from_right) => if is_from_right { "\u{200f}" } else { "\u{200e}" }
    })
    .join("")
  if visible(text).is_empty() { "{text} " } else { text }
}

fn marks_in(text: Str) -> Text { visible(text).replace(" ", "") }

fn is_lone_hyphen(text: Str) -> Bool {
  visible(text).char_count() == 1 and hyphens.contains(visible(text))
}

test "whatever stood around a word, no mark is left hanging, doubled or lost" (
  before: Side,
  after: Side,
) {
  (left, right) = (side_text(before), side_text(after))
  expect visible(removing("Free", "Rain{left}Free{right}")) == "Rain"
  expect visible(removing("Free", "{left}Free{right}Wind")) == "Wind"

  shorter = visible(removing("Free", "Rain{left}Free{right}Wind"))
  expect split(shorter).join(" ") == "rain wind"
  gap = shorter[4..shorter.size - 4]

  // A hyphen that joined the word to another leaves no trace, unless there was one on each side.
  if is_lone_hyphen(left) {
    expect gap == visible(right)
  } else if is_lone_hyphen(right) {
    expect gap == visible(left)
  } else if marks_in(left).is_empty() or marks_in(right).is_empty() {
    expect gap.trim() == visible("{left}{right}").trim()
  } else {
    expect marks_in(gap).char_count() == 1 and marks_in(right).ends_with(marks_in(gap))

    // A dash that stood apart from the word isn't stuck to the one before it.
    expect not (visible(right).starts_with(" ") and gap.starts_with("-"))
  }

  // It reads just as it would with no invisible characters.
  expect shorter == removing("Free", visible("Rain{left}Free{right}Wind"))
}

test "an invisible character hides no space before such a mark" {
  expect removing("Waves", "Rain \u{200e}Waves\u{200e}, Wind") == "Rain\u{200e}, Wind"
  expect removing("Waves", "Rain ☁️ Waves, Wind") == "Rain ☁️, Wind"
}

test "taking out a word keeps the no-break space before a French colon" {
  expect without_word(Wording("Larder\u{a0}: Menu facile"), 2).text == "Larder\u{a0}: Menu"
}

type Gap = space | no_break | narrow | ideographic | dash | joiner | zero_width

table gap_text(gap: Gap) -> Str {
  :space       => " "
  :no_break    => "\u{a0}"
  :narrow      => "\u{202f}"
  :ideographic => "\u{3000}"
  :dash        => "-"
  :joiner      => "\u{200d}"
  :zero_width  => "\u{200b}"
}

test "a word goes with one space, and the rest stays just as it was typed" (gaps: List<Gap>) {
  other = "Zen{gaps.map(gap => gap_text(gap)).join("")}睡眠"
  count = split(other).size
  expect without_word(Wording("Rain {other}"), 0).text == other
  expect without_word(Wording("{other} Rain"), count).text == other
  expect without_word(Wording("{other} Rain {other}"), count).text == "{other} {other}"
}

test "a word is taken out of a title without disturbing the rest" {
  english = listing(1, "Drift: Sleep & Sleep Sounds", "")
  expect english.without(:title, 2).title.text == "Drift: Sleep & Sounds"
  expect english.without(:title, 3).title.text == "Drift: Sleep & Sleep"
}

// Clean up banned words tidies as Remove word does, on each word from first to last.
test cleaned_title {
  "free calm", "Rain Free Calm, Wind" => "Rain, Wind"
  "waves", "Rain Waves, Wind"         => "Rain, Wind"
  "sounds", "Sleep Sounds: Drift"     => "Sleep: Drift"
  "waves", "Rain Waves & Wind"        => "Rain & Wind"
  "menu", "Larder Menu : Recettes"    => "Larder : Recettes"
  "free", "Drift (Free)"              => "Drift ()"
}

expect cleaned_title("free calm", "Rain Calm-Free-Wind") == "Rain Wind"

// From last to first, this would leave "Rain- Wind".
expect cleaned_title("free calm", "Rain,Calm--Free Wind") == "Rain Wind"

const less_free: List<(Text, Text)> = [
  ("Drift: Ad-Free Sleep", "Drift: Ad Sleep"),
  ("Sleep Free-Trial App", "Sleep Trial App"),
  ("Drift: Free-Form Timer", "Drift: Form Timer"),
  ("Drift -- Free Sleep", "Drift -- Sleep"),
  ("Drift — Free", "Drift"),
  ("睡眠、Free、雨", "睡眠、雨"),
  ("Drift: Free-to-Play", "Drift: to-Play"),
  ("Free、睡眠", "睡眠"),
  ("Drift — Free, Sleep", "Drift, Sleep"),
  ("نوم، مجاني، مطر", "نوم، مطر"),
  ("Rain, \u{200e}Free & Wind", "Rain\u{200e} & Wind"),
  ("Risk-Free-Trial", "Risk-Trial"),
  ("Ad-Free, Calm", "Ad, Calm"),
  ("Ad-Free & Calm", "Ad & Calm"),
  ("Drift - Free Sleep", "Drift - Sleep"),
  ("Drift (Free)", "Drift ()"),
]

test "Clean up banned words and Remove word both leave the punctuation whole" {
  (title, expected) = less_free[each(0..less_free.size)]
  at = split(title).find_where(it => it == "free" or it == "مجاني") else panic("each has one")
  expect without_word(Wording(title), at).text == expected
  expect cleaned_title("free مجاني", title) == expected
}
