import ./fixtures { PhraseSketch, spelled }
import ./words { distinct, split }

fn need(text: Str, points: Int) -> Need { Need { words: distinct(split(text)), points } }

fn packed(needs: [Need], room: Int) -> List<Word> {
  pack(needs, room).flat_map(group => group).sorted()
}

fn earned(needs: [Need], chosen: [Word]) -> Int {
  needs.filter(it => it.words.all(word => chosen.has(word))).sum(it => it.points)
}

test "a cheap word doesn't crowd out a long one that's worth more" {
  expect packed([need("a", 5), need("thunder", 12)], 8) == split("thunder")
}

test "a word that phrases share is paid for once" {
  needs = [need("rain fan", 10), need("rain zen", 10), need("thunderstorm", 15)]
  expect packed(needs, 13) == split("fan rain zen")
}

test "half of a phrase is never added" {
  expect packed([need("white noise", 90)], 11).is_empty()
  expect packed([need("white noise", 90)], 12) == split("noise white")
}

test "the words fit, come once, and beat any single need" (sketches: List<PhraseSketch>, size: u8) {
  needs = sketches.map(it => need(spelled([it.first, it.second, it.third]), Int(it.score) + 1))
  room = Int(size % 32)
  chosen = packed(needs, room)
  expect cost(chosen) <= room and distinct(chosen) == chosen
  expect needs.all(it => cost(it.words) > room or earned(needs, chosen) >= it.points)
}
