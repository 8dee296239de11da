import ./fixtures { comes_apart }

test "punctuation and spaces of any kind separate words" {
  expect split("Drift: Sleep & Rain-Sounds").join(" ") == "drift sleep rain sounds"
  expect split("a,,b\u{a0}c、d\n5k").join(" ") == "a b c d 5k"
  expect split("Calm™ ☁️Cloud").join(" ") == "calm cloud"
  expect split(" , ").is_empty()
}

test "case and the way that an accent was typed don't matter, but accents and plurals do" {
  expect split("SUEÑO") == split("suen\u{303}o")
  expect split("İPEK ΎΠΝΟΣ").join(" ") == "ipek ύπνος"
  expect split("sueño") != split("sueno")
  expect split("sound") != split("sounds")
}

test "a soft hyphen doesn't split a word, and isn't one" {
  expect split("Ein\u{ad}schlaf\u{ad}hilfe\u{ad} \u{ad} \u{ad}Regen").join(" ")
    == "einschlafhilfe regen"
}

test "no text is lost among the pieces, and no letter is left outside a word" (text: Text) {
  expect pieces(text).map(piece => piece.text).join("") == text
  expect pieces(text).all(piece => (piece.word is not none) == piece.text.chars.any(is_word_char))
}

test "words that are joined by commas read back as the same words" (text: Text) {
  expect split(split(text).join(",")) == split(text)
}

test "only one word in lower case is a Word" {
  expect Word.of(each("rain", "rain's")) is not none
  expect Word.of(each("", "Rain", "rain,fan", "rain ")) is none
  expect Word.of(each("rain’s", "rain'S", "rain'", "'s", "l'eau", "5'9", "a'b'c")) is none
}

test "a ban is on a whole word, except in scripts that have no spaces" {
  banned = BanList(split("FREE 無料"))
  caught = split("Free freedom 無料睡眠 睡眠 free睡眠").filter(word => is_banned(word, banned))
  expect caught.join(" ") == "free 無料睡眠 free睡眠"
}

test "a ban is caught inside a run of kana or Thai, and catches no other run" {
  (ban, run, other) = each(
    ("むりょう", "むりょうです", "ねむり"),
    ("フリー", "フリーアプリ", "アプリ"),
    ("ฟรี", "เพลงฟรี", "เพลง"),
  )
  expect split("{run} {other}").filter(word => is_banned(word, BanList(split(ban)))).join(" ")
    == run
}

expect distinct(split("b a b c a")) == split("b a c")

test "a ban that's typed in capitals catches each way of spelling it" {
  banned = BanList(split("FUSSBALL IŞIK FREE"))
  expect split("fußball ışık Ｆｒｅｅ").all(word => is_banned(word, banned))
  expect not is_banned(split("frée")[0], banned)
}

test "a word reads the same with any of Unicode's invisible characters in it" {
  set_time_limit(120s)

  bounds = unicode.property_ranges("Default_Ignorable_Code_Point") else panic("it's in Unicode")
  for range in bounds.chunks(2) {
    for code in range[0]..=range[1] {
      // The Hangul fillers are letters, and are drawn as blanks.
      char = Char(code)
      expected = if unicode.is_letter(char) { "fr,ee,ra,in" } else { "free,rain" }
      expect split("{char}Fr{char}ee{char} Ra{char}{char}in").join(",") == expected
    }
  }
}

// A saved phrase has to have a word, or its book can't be read.
test "joining two texts invisibly never leaves them without a word" (a: Text, b: Text) {
  expect split("{a}\u{200d}{b}").is_empty() == split("{a} {b}").is_empty()
}

test "an apostrophe never loses a word, or changes its letters" (a: Text, char: Char) {
  joined = split("{a}’{char}").join(" ")
  expect joined.replace("'", " ") == split("{a} {char}").join(" ").replace("'", " ")
}

test "an invisible character does end a word where that's its job" {
  (first, gap, second) = each(
    ("เพลง", "\u{200b}", "ฟรี"),
    ("free", "\u{200b}", "睡眠"),
    ("フリー", "\u{200b}", "app"),
    ("رایگان", "\u{200c}", "ترین"),
    ("pdf", "\u{200c}", "ها"),
    ("ℹ", "\u{fe0f}", "free"),
  )
  expect split("{first}{gap}{second}").join(",") == "{first},{second}"
  expect comes_apart("{first}{gap}{second}{gap}{first}{gap}{second}")
}

// Each row has the ways of writing one word.
const spellings: List<List<Text>> = [
  ["free", "FREE", "Ｆｒｅｅ", "𝐟𝐫𝐞𝐞", "fr\u{2060}ee"],
  ["fußball", "FUSSBALL"],
  ["δωρεάν", "ΔΩΡΕΑΝ", "δωρεὰν"],
  ["무료", "\u{1106}\u{116e}료"],
  ["ゲーム", "ｹﾞｰﾑ", "ケ\u{3099}ーム"],
  ["مجاني", "مجـــاني", "ﻣﺠﺎﻧﻲ"],
]

// What a word can be run together with: each script that has no spaces, Korean, and emoji.
const neighbors: List<Text> = [
  "", "睡眠", "ねむり", "アプリ", "เพลง", "ເພງ", "ចម្រៀង", "သီချင်း", "앱", "☁️", "#️⃣", "ℹ️",
]

test "any spelling of a ban catches every other, whatever it's run together with" {
  set_time_limit(120s)

  (row, neighbor) = (each(0..spellings.size), neighbors[each(0..neighbors.size)])
  for ban in spellings[row] {
    for other_row, others in spellings {
      for other in others {
        is_caught =
          split("{neighbor}{other}{neighbor}").any(word => is_banned(word, BanList(split(ban))))
        expect is_caught == (other_row == row)
      }
    }
  }
}

test "a ban that's only a tatweel catches no other word" {
  expect not split("睡眠 مجـاني #️⃣free").any(word => is_banned(word, BanList(split("\u{640}"))))
}

// Texts are built from these, so that the words they should have are known without reading them.
table Run  | typed: Str | saved: Str | is_one_letter: Bool {
  name     | "McDonald" | "mcdonald" | false
  two      | "LL"       | "ll"       | false
  greek    | "ΟΔΟΣ"     | "οδος"     | false
  digit    | "9"        | "9"        | false
  mixed    | "s5"       | "s5"       | false
  small    | "t"        | "t"        | true
  capital  | "S"        | "s"        | true
  accented | "A\u{300}" | "à"        | true
}

table Joint  | typed: Str      | is_apostrophe: Bool {
  straight   | "'"             | true
  curly      | "’"             | true
  hyphenated | "\u{ad}'\u{ad}" | true
  doubled    | "''"            | false
  closing    | "' "            | false
  opening    | " '"            | false
  filled     | "'\u{3164}"     | false
  dash       | "-"             | false
}

type JoinedRuns = List<(Joint, Run)> where it.size <= 12

test "an apostrophe is in a word just where one last letter follows it" (
  first: Run,
  others: JoinedRuns,
  outer: Joint?,
) {
  set_time_limit(120s)

  var text: Text = first.typed, expected: Text = first.saved, has_ending = false
  for (joint, run) in others {
    has_ending = joint.is_apostrophe and run.is_one_letter and not has_ending
    text.add("{joint.typed}{run.typed}")
    expected.add(if has_ending { "'{run.saved}" } else { ",{run.saved}" })
  }

  quoted = "{outer?.typed else ""}{text}{outer?.typed else ""}"
  expect split(quoted).join(",") == expected and split(expected) == split(quoted)
  expect pieces(quoted).map(piece => piece.text).join("") == quoted
  expect comes_apart(quoted)
}

test "a ban catches its word with any ending, and a ban with an ending catches only that" {
  endings = ["", "'s", "'t"]
  (row, ban_ending) = (each(0..spellings.size), endings[each(0..endings.size)])
  for ban in spellings[row] {
    for other_row, others in spellings {
      for other in others {
        for ending in endings {
          typed = "{other}{ending.replace("'", "’").upper_ascii()}"
          expect split(typed).any(word => is_banned(word, BanList(split("{ban}{ban_ending}"))))
            == (other_row == row and (ban_ending == "" or ban_ending == ending))
        }
      }
    }
  }
}

test "a ban ignores the accents of every Greek letter, and of no other" {
  set_time_limit(120s)

  for code in 0xc0..0x2000 {
    // İ is only the capital of i, and an iota that's written below another letter is no accent.
    char = Char(code)
    bare =
      unicode.split_where(unicode.nfd("{char}"), it => is_mark(it) and it != '\u{345}').join("")
    if not unicode.is_letter(char) or char == 'İ' or bare == unicode.nfd("{char}") { continue }

    (accented, plain) = (split("δ{char}ν")[0], split("δ{bare}ν")[0])
    is_greek = unicode.script(char) == :greek
    expect is_banned(accented, BanList([plain])) == is_greek
      and is_banned(plain, BanList([accented])) == is_greek
    expect accented != plain
  }
}

// 료 is the start of 룐, and the last three are bare letters, which Unicode can make a syllable of.
const hangul: List<Text> = ["무", "료", "룐", "앱", "ㅂ", "ㅠ", "ㄳ"]
type HangulPlace = Int where 0 <= it < 7

test "a ban catches every Korean word that contains it" (
  before: List<HangulPlace>,
  first: HangulPlace,
  second: HangulPlace,
  after: List<HangulPlace>,
) {
  ban = "{hangul[first]}{hangul[second]}"
  text = "{before.map(at => hangul[at]).join("")}{ban}{after.map(at => hangul[at]).join("")}"
  expect is_banned(split(text)[0], BanList(split(ban)))
}

test "a Korean ban needs its whole syllables, and Korean is still split only at spaces" {
  expect not split("무룐 무 료 무앱료").any(word => is_banned(word, BanList(split("무료"))))
  expect split("무료\u{200b}앱 수면").join(",") == "무료앱,수면"
}

// Asks each ban in turn, with nothing worked out beforehand.
fn catches(ban: Word, spelling: Str) -> Bool {
  wanted = folded(ban)
  if spelling == ban or (spelling.chars.any(is_korean) and spelling.contains(ban)) { return true }
  if wanted.is_empty() { return false }
  if spelling.chars.any(runs_together) { return folded(spelling).contains(wanted) }

  parts = unicode.split_where(spelling, char => char == keycap or char == 'ℹ')
  folded(spelling) == wanted or parts.any(part => folded(part) == wanted)
}

const scraps: List<Text> = [
  "a",
  "Ａ",
  "ss",
  "ß",
  "i",
  "ı",
  "ά",
  "α",
  "я",
  "'s",
  " ",
  "ℹ",
  "5\u{20e3}",
  "\u{640}",
  "無",
  "무",
  "ㅂ",
  "ㅠ",
]

type Scrap = Int where 0 <= it < 18
type Scraps = List<Scrap> where it.size <= 8

test "a list of bans catches just what one of them catches by itself" (
  listed: Scraps,
  typed: Scraps,
) {
  bans = split(listed.map(at => scraps[at]).join(" ") + " " + listed.map(at => scraps[at]).join(""))
  for word in split(typed.map(at => scraps[at]).join("")) + split(scraps.join(" ")) {
    expect is_banned(word, BanList(bans))
      == bans.any(ban => catches(ban, word) or catches(ban, word.cut('\'').0))
  }
}
