// How takes are named and put in order on the shelf.
import json { Json }
import ./take { Name, Take }

pub const capacity = 12

// A stored copy of a take. A later one has a higher `rank`, whose size means nothing else.
pub data Shelved { item: Take, rank: Int }
pub Shelved is Json { rank as "turn" }

// The rank is in the key so that Keep can't store a take over a copy that it couldn't read. Older
// keys may have just the id, so a take is never looked up by its key.
pub fn Shelved.key(self) -> Text { "{@item.id}-{@rank}" }

// Keep can store a second copy of a take that it couldn't see. The first is the one that counts.
pub fn first_copies(take stored: List<Shelved>) -> List<Shelved> {
  claim every shelved in stored {
    any first in result {
      first.item.id == shelved.item.id and first.rank <= shelved.rank
    }
  }

  claim every first in result {
    any shelved in stored { identical(first, shelved) }
  }

  claim every later in 0..result.size {
    every earlier in 0..later { result[earlier].item.id != result[later].item.id }
  }

  var firsts = List<Shelved>()
  for shelved in take stored {
    if firsts.find_where(first => first.item.id == shelved.item.id) is some(at) {
      if shelved.rank < firsts[at].rank { firsts[at] = shelved }
    } else {
      firsts.push(shelved)
    }
  }

  firsts
}

pub fn newest_first(shelf: [Shelved]) -> List<Shelved> {
  claim is_permutation(result, shelf)
  claim every i in 1..result.size { result[i - 1].rank >= result[i].rank }

  // Two tabs can give the same rank, and they should still agree.
  shelf.sorted_by(shelved => (-shelved.rank, shelved.item.id))
}

// It's counted, since a clock can be put back.
pub fn next_rank(shelf: [Shelved]) -> Int {
  claim every shelved in shelf { result > shelved.rank }

  (shelf.map(shelved => shelved.rank).max() else 0) + 1
}

// Takes that couldn't be read can't be counted past, so only here does the clock help. Its
// milliseconds are above any count, and above the ranks that it gave earlier.
pub fn rank_above_unread(readable: [Shelved], now: Moment) -> Int {
  claim result >= now.ms()
  claim every shelved in readable { result > shelved.rank }

  max(next_rank(readable), now.ms())
}

// The lowest N for which "Take N" isn't in use.
pub fn free_number(names: [Name]) -> Int {
  claim result >= 1 and not names.has("Take {result}")
  claim every lower in 1..result { names.has("Take {lower}") }

  var number = 1
  while names.has("Take {number}") { number += 1 }
  number
}

expect free_number([]) == 1
expect free_number(["Take 4", "Take 2", "Take 1", "Take 03", "take 3"]) == 3
