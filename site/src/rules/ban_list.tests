test "a ban is on a whole word, except in scripts that have no spaces" {
  banned = BanList(split("FREE 無料"))
  caught = split("Free freedom 無料睡眠 睡眠 free睡眠").filter(word => is_banned(word, banned))
  expect caught.join(" ") == "free 無料睡眠 free睡眠"
}

test "a ban is caught inside a run of kana or Thai, and catches no other run" {
  (ban, run, other) = each(
    ("むりょう", "むりょうです", "ねむり"),
    ("フリー", "フリーアプリ", "アプリ"),
    ("ฟรี", "เพลงฟรี", "เพลง"),
  )
  expect split("{run} {other}").filter(word => is_banned(word, BanList(split(ban)))).join(" ")
    == run
}

test "a ban that's typed in capitals catches each way of spelling it" {
  banned = BanList(split("FUSSBALL IŞIK FREE"))
  expect split("fußball ışık Ｆｒｅｅ").all(word => is_banned(word, banned))
  expect not is_banned(split("frée")[0], banned)
}

// Each row has the ways of writing one word.
const spellings: List<List<Text>> = [
  ["free", "FREE", "Ｆｒｅｅ", "𝐟𝐫𝐞𝐞", "fr\u{2060}ee"],
  ["fußball", "FUSSBALL"],
  ["δωρεάν", "ΔΩΡΕΑΝ", "δωρεὰν"],
  ["무료", "\u{1106}\u{116e}료"],
  ["ゲーム", "ｹﾞｰﾑ", "ケ\u{3099}ーム"],
  ["مجاني", "مجـــاني", "ﻣﺠﺎﻧﻲ"],
]

// What a word can be run together with: each script that has no spaces, Korean, and emoji.
const neighbors: List<Text> = [
  "", "睡眠", "ねむり", "アプリ", "เพลง", "ເພງ", "ចម្រៀង", "သီချင်း", "앱", "☁️", "#️⃣", "ℹ️",
]

test "any spelling of a ban catches every other, whatever it's run together with" {
  set_time_limit(120s)

  (row, neighbor) = (each(0..spellings.size), neighbors[each(0..neighbors.size)])
  for ban in spellings[row] {
    for other_row, others in spellings {
      for other in others {
        is_caught =
          split("{neighbor}{other}{neighbor}").any(word => is_banned(word, BanList(split(ban))))
        expect is_caught == (other_row == row)
      }
    }
  }
}

test "a ban that's only a tatweel catches no other word" {
  expect not split("睡眠 مجـاني #️⃣free").any(word => is_banned(word, BanList(split("\u{640}"))))
}

test "a ban catches its word with any ending, and a ban with an ending catches only that" {
  endings = ["", "'s", "'t"]
  (row, ban_ending) = (each(0..spellings.size), endings[each(0..endings.size)])
  for ban in spellings[row] {
    for other_row, others in spellings {
      for other in others {
        for ending in endings {
          typed = "{other}{ending.replace("'", "’").upper_ascii()}"
          expect split(typed).any(word => is_banned(word, BanList(split("{ban}{ban_ending}"))))
            == (other_row == row and (ban_ending == "" or ban_ending == ending))
        }
      }
    }
  }
}

test "a ban ignores the accents of every Greek letter, and of no other" {
  set_time_limit(120s)

  for code in 0xc0..0x2000 {
    // İ is only the capital of i, and an iota that's written below another letter is no accent.
    char = Char(code)
    bare = unicode
      .split_where(
        unicode.nfd("{char}"),
        it => unicode.mark_category(it) is not none and it != '\u{345}',
      )
      .join("")
    if not unicode.is_letter(char) or char == 'İ' or bare == unicode.nfd("{char}") { continue }

    (accented, plain) = (split("δ{char}ν")[0], split("δ{bare}ν")[0])
    is_greek = unicode.script(char) == :greek
    expect is_banned(accented, BanList([plain])) == is_greek
      and is_banned(plain, BanList([accented])) == is_greek
    expect accented != plain
  }
}

// 료 is the start of 룐, and the last three are bare letters, which Unicode can make a syllable of.
const hangul: List<Text> = ["무", "료", "룐", "앱", "ㅂ", "ㅠ", "ㄳ"]
type HangulPlace = Int where 0 <= it < 7

test "a ban catches every Korean word that contains it" (
  before: List<HangulPlace>,
  first: HangulPlace,
  second: HangulPlace,
  after: List<HangulPlace>,
) {
  ban = "{hangul[first]}{hangul[second]}"
  text = "{before.map(at => hangul[at]).join("")}{ban}{after.map(at => hangul[at]).join("")}"
  expect is_banned(split(text)[0], BanList(split(ban)))
}

test "a Korean ban needs its whole syllables, and Korean is still split only at spaces" {
  expect not split("무룐 무 료 무앱료").any(word => is_banned(word, BanList(split("무료"))))
  expect split("무료\u{200b}앱 수면").join(",") == "무료앱,수면"
}

// Asks each ban in turn, with nothing worked out beforehand.
fn catches(ban: Word, spelling: Str) -> Bool {
  wanted = folded(ban)
  if spelling == ban or (spelling.chars.any(is_korean) and spelling.contains(ban)) { return true }
  if wanted.is_empty() { return false }
  if spelling.chars.any(runs_together) { return folded(spelling).contains(wanted) }

  parts = unicode.split_where(spelling, char => char == keycap or char == 'ℹ')
  folded(spelling) == wanted or parts.any(part => folded(part) == wanted)
}

const scraps: List<Text> = [
  "a",
  "Ａ",
  "ss",
  "ß",
  "i",
  "ı",
  "ά",
  "α",
  "я",
  "'s",
  " ",
  "ℹ",
  "5\u{20e3}",
  "\u{640}",
  "無",
  "무",
  "ㅂ",
  "ㅠ",
]

type Scrap = Int where 0 <= it < 18
type Scraps = List<Scrap> where it.size <= 8

test "a list of bans catches just what one of them catches by itself" (
  listed: Scraps,
  typed: Scraps,
) {
  bans = split(listed.map(at => scraps[at]).join(" ") + " " + listed.map(at => scraps[at]).join(""))
  for word in split(typed.map(at => scraps[at]).join("")) + split(scraps.join(" ")) {
    expect is_banned(word, BanList(bans))
      == bans.any(ban => catches(ban, word) or catches(ban, word.cut('\'').0))
  }
}

test "an entry with no word is refused, and then no ban that was shown is lifted" {
  shown = split("free cure")
  expect read_entries(shown, ["free", "Zen Best"])
    == EnteredBans { words: split("free zen best"), refused: [] }

  entered = read_entries(shown, ["free", "$$$", "Zen"])
  expect distinct(entered.words) == split("free cure zen") and entered.refused == ["$$$"]
}
