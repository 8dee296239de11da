// Searches for the words that earn the most points in a given number of characters. Phrases share
// words, which makes the best answer slow to find, so this settles for a good one. No rule depends
// on it: proposals.stet decides what may go in a field.
import ./words { Word }

// The search is run once from each of this many of the most valuable needs. Going by points per
// character alone would let a cheap little word crowd out a long and valuable one.
const head_starts = 12

// Words that earn some points, but only if all of them are added.
pub data Need { words: List<Word>, points: Int }

// `open` has what's still missing from each need that could yet fit.
type Packing { open: List<Need>, room: Int, groups: List<List<Word>> = [], points: Int = 0 }

// Each word comes with a comma or a space.
pub fn cost(group: [Word]) -> Int { group.sum(word => word.char_count() + 1) }

// Returns groups of words to add, each of which completes at least one more need.
pub fn pack(needs: [Need], room: Int) -> List<List<Word>> {
  start = Packing { open: merged(needs.filter(need => cost(need.words) <= room)), room }
  var best = copy start
  best.fill()
  for need in start.open.sorted_by(it => -it.points)[..min(head_starts, start.open.size)] {
    var tried = copy start
    tried.add(need.words)
    tried.fill()
    if (tried.points, tried.room) > (best.points, best.room) { best = tried }
  }

  best.groups
}

// Keeps adding whatever earns the most for each character.
fn Packing.fill(edit self) {
  while densest(@open) is some(group) { @add(group) }
}

fn Packing.add(edit self, group: [Word]) {
  room = @room - cost(group)
  for edit need in @open {
    need.words.retain(word => not group.has(word))
    if need.words.is_empty() { @points += need.points }
  }

  @open.retain(need => not need.words.is_empty() and cost(need.words) <= room)
  @groups.push(group)
  @room = room
}

// A need's words also earn the points of any smaller need that they happen to meet.
fn densest(needs: [Need]) -> List<Word>? {
  var by_first_word = Map<Word, List<Size>>()
  for at, need in needs { by_first_word.get_or_insert(need.words[0], []).push(at) }

  best = try needs.max_by(need => {
    var points = 0
    for word in need.words {
      for at in by_first_word.get(word) else continue {
        if needs[at].words.all(it => need.words.has(it)) { points += needs[at].points }
      }
    }

    points * 1000 / cost(need.words)
  })

  best.words
}

// Adds up the needs that are for the same words, and drops any that are for none.
fn merged(needs: [Need]) -> List<Need> {
  var totals = Map<List<Word>, Int>()
  for need in needs {
    if not need.words.is_empty() { totals.get_or_insert(need.words.sorted(), 0) += need.points }
  }

  totals.map((group, points) => Need { words: group, points })
}
