import ./fixtures { comes_apart }

test "punctuation and spaces of any kind separate words" {
  expect split("Drift: Sleep & Rain-Sounds").join(" ") == "drift sleep rain sounds"
  expect split("a,,b\u{a0}c、d\n5k").join(" ") == "a b c d 5k"
  expect split("Calm™ ☁️Cloud").join(" ") == "calm cloud"
  expect split(" , ").is_empty()
}

test "case and the way that an accent was typed don't matter, but accents and plurals do" {
  expect split("SUEÑO") == split("suen\u{303}o")
  expect split("İPEK ΎΠΝΟΣ").join(" ") == "ipek ύπνος"
  expect split("sueño") != split("sueno")
  expect split("sound") != split("sounds")
}

test "a soft hyphen doesn't split a word, and isn't one" {
  expect split("Ein\u{ad}schlaf\u{ad}hilfe\u{ad} \u{ad} \u{ad}Regen").join(" ")
    == "einschlafhilfe regen"
}

test "no text is lost among the pieces, and no letter is left outside a word" (text: Text) {
  expect pieces(text).map(piece => piece.text).join("") == text
  expect pieces(text).all(piece => (piece.word is not none) == piece.text.chars.any(is_word_char))
}

test "words that are joined by commas read back as the same words" (text: Text) {
  expect split(split(text).join(",")) == split(text)
}

test "only one word in lower case is a Word" {
  expect Word.of(each("rain", "rain's")) is not none
  expect Word.of(each("", "Rain", "rain,fan", "rain ")) is none
  expect Word.of(each("rain’s", "rain'S", "rain'", "'s", "l'eau", "5'9", "a'b'c")) is none
}

expect distinct(split("b a b c a")) == split("b a c")

test "a word reads the same with any of Unicode's invisible characters in it" {
  set_time_limit(120s)

  bounds = unicode.property_ranges("Default_Ignorable_Code_Point") else panic("it's in Unicode")
  for range in bounds.chunks(2) {
    for code in range[0]..=range[1] {
      // The Hangul fillers are letters, and are drawn as blanks.
      char = Char(code)
      expected = if unicode.is_letter(char) { "fr,ee,ra,in" } else { "free,rain" }
      expect split("{char}Fr{char}ee{char} Ra{char}{char}in").join(",") == expected
    }
  }
}

// A saved phrase has to have a word, or its book can't be read.
test "joining two texts invisibly never leaves them without a word" (a: Text, b: Text) {
  expect split("{a}\u{200d}{b}").is_empty() == split("{a} {b}").is_empty()
}

test "an apostrophe never loses a word, or changes its letters" (a: Text, char: Char) {
  joined = split("{a}’{char}").join(" ")
  expect joined.replace("'", " ") == split("{a} {char}").join(" ").replace("'", " ")
}

test "an invisible character does end a word where that's its job" {
  (first, gap, second) = each(
    ("เพลง", "\u{200b}", "ฟรี"),
    ("free", "\u{200b}", "睡眠"),
    ("フリー", "\u{200b}", "app"),
    ("رایگان", "\u{200c}", "ترین"),
    ("pdf", "\u{200c}", "ها"),
    ("ℹ", "\u{fe0f}", "free"),
  )
  expect split("{first}{gap}{second}").join(",") == "{first},{second}"
  expect comes_apart("{first}{gap}{second}{gap}{first}{gap}{second}")
}

// Texts are built from these, so that the words they should have are known without reading them.
table Run  | typed: Str | saved: Str | is_one_letter: Bool {
  name     | "McDonald" | "mcdonald" | false
  two      | "LL"       | "ll"       | false
  greek    | "ΟΔΟΣ"     | "οδος"     | false
  digit    | "9"        | "9"        | false
  mixed    | "s5"       | "s5"       | false
  small    | "t"        | "t"        | true
  capital  | "S"        | "s"        | true
  accented | "A\u{300}" | "à"        | true
}

table Joint  | typed: Str      | is_apostrophe: Bool {
  straight   | "'"             | true
  curly      | "’"             | true
  hyphenated | "\u{ad}'\u{ad}" | true
  doubled    | "''"            | false
  closing    | "' "            | false
  opening    | " '"            | false
  filled     | "'\u{3164}"     | false
  dash       | "-"             | false
}

type JoinedRuns = List<(Joint, Run)> where it.size <= 12

test "an apostrophe is in a word just where one last letter follows it" (
  first: Run,
  others: JoinedRuns,
  outer: Joint?,
) {
  set_time_limit(120s)

  var text: Text = first.typed, expected: Text = first.saved, has_ending = false
  for (joint, run) in others {
    has_ending = joint.is_apostrophe and run.is_one_letter and not has_ending
    text.add("{joint.typed}{run.typed}")
    expected.add(if has_ending { "'{run.saved}" } else { ",{run.saved}" })
  }

  quoted = "{outer?.typed else ""}{text}{outer?.typed else ""}"
  expect split(quoted).join(",") == expected and split(expected) == split(quoted)
  expect pieces(quoted).map(piece => piece.text).join("") == quoted
  expect comes_apart(quoted)
}
