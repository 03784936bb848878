// How takes are named and put in order on the shelf.
import json { Json }
import ./take { Name, Take }

pub const capacity = 12

// A later one has a higher `turn`. The time wouldn't do, since a clock can be put back.
pub data Shelved { item: Take, turn: Int }
pub Shelved is Json

// Keep can store a second copy of a take that it couldn't see. The first is the one that counts.
pub fn first_copies(take stored: List<Shelved>) -> List<Shelved> {
  claim every shelved in stored {
    any first in result {
      first.item.id == shelved.item.id and first.turn <= shelved.turn
    }
  }

  claim every first in result {
    any shelved in stored { identical(first, shelved) }
  }

  claim every later in 0..result.size {
    every earlier in 0..later { result[earlier].item.id != result[later].item.id }
  }

  var firsts = List<Shelved>()
  for shelved in take stored {
    if firsts.find_where(first => first.item.id == shelved.item.id) is some(at) {
      if shelved.turn < firsts[at].turn { firsts[at] = shelved }
    } else {
      firsts.push(shelved)
    }
  }

  firsts
}

pub fn newest_first(shelf: [Shelved]) -> List<Shelved> {
  claim is_permutation(result, shelf)
  claim every i in 1..result.size { result[i - 1].turn >= result[i].turn }

  // Two tabs can take the same turn, and they should still agree.
  shelf.sorted_by(shelved => (-shelved.turn, shelved.item.id))
}

pub fn next_turn(shelf: [Shelved]) -> Int {
  claim every shelved in shelf { result > shelved.turn }

  (shelf.map(shelved => shelved.turn).max() else 0) + 1
}

// The lowest N for which "Take N" isn't in use.
pub fn free_number(names: [Name]) -> Int {
  claim result >= 1 and not names.has("Take {result}")
  claim every lower in 1..result { names.has("Take {lower}") }

  var number = 1
  while names.has("Take {number}") { number += 1 }
  number
}

expect free_number([]) == 1
expect free_number(["Take 4", "Take 2", "Take 1", "Take 03", "take 3"]) == 3
