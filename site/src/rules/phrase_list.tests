import ./fixtures { app_of, mexico, phrase, us }

test "a line has a phrase, and perhaps a score after a comma or a tab" {
  list = read_list("rain sounds, 80\r\n\nfan\nwind, rain\t7\ntop 40,")
  expect list.entries.map(it => "{it.wording.text}={it.score else 0}")
    == ["rain sounds=80", "fan=0", "wind, rain=7", "top 40=0"]
  expect list.unreadable_lines.is_empty()
}

test "a line is never guessed at" {
  line = each("rain, fan", "rain, 0", "rain, 7.5", "rain, 1,200", "!!, 5", "rain, 1000001")
  expect read_list("fine\n\n{line}").unreadable_lines == [3]
}

test "a phrase that's added again is updated, and not doubled" {
  var app = app_of([], [phrase("rain", 9, [us]), phrase("fan", 9, [mexico])])
  add_entries(edit app, read_list("RAIN\nfan, 3\nwind\nwind").entries, 50, [mexico])
  expect app.phrases
    == [phrase("rain", 9, [us, mexico]), phrase("fan", 3, [mexico]), phrase("wind", 50, [mexico])]
}

test "a soft hyphen makes neither a second phrase, nor the same one as a space" {
  var app = app_of([], [phrase("kosten los", 7), phrase("kostenlos", 9)])
  add_entries(edit app, read_list("kosten\u{ad}los, 3").entries, 50, [us])
  expect app.phrases == [phrase("kosten los", 7), phrase("kostenlos", 3)]
}

test "a score after a Chinese comma is a score" {
  expect read_list("睡眠，80").entries == [Entry { wording: Wording("睡眠"), score: 80 }]
}

test "a score never becomes a word, whichever keyboard or spreadsheet set it off" (score: Score) {
  for mark in "\t,;，、､；،؛".chars {
    for text in ["top 40", "睡眠 音楽", "نوم"] {
      entry = Entry { wording: Wording(text), score }
      list = read_list("{text}{mark}{score}\n{text} {mark} {score}\n{text}{mark}x{mark}{score}")
      expect list.entries == [entry, entry] and list.unreadable_lines == [3]
    }
  }
}
