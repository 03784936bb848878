// What was done to the strip in a take, and at which ticks. The strip's motion follows from that
// alone, so a tape needs no sound, and nothing in it is rounded.
import ./motion { Order, ticks_a_second }
import ./setup { Hold, Place, Putty, Setup }
import ./shape { Bend }

pub const longest_take = 30 * ticks_a_second

// Ticks since a take's first twang.
pub type Elapsed = Int where 0 <= it <= longest_take

// An order, as a tape has it. Most change just one part of the setup, and leaving out the rest
// keeps a link short.
pub type Move = slide(F64) | hold(Hold) | putty(Putty?) | coin(Place?) | order(Order)

pub data Cue { tick: Elapsed, move: Move }

// It begins as the strip is let go from `first_pull`. After `ticks`, the strip is caught.
pub data Tape { setup: Setup, first_pull: Bend, cues: List<Cue> = [], ticks: Elapsed = 0 }

pub fn Move.new(order: Order, arranged: Setup) -> Move {
  // What's played back is the very order that was given.
  claim result.as_order(arranged) == order

  :arrange(wanted) = order else return :order(order)
  if wanted == arranged.slid_to(wanted.overhang) { return :slide(wanted.overhang) }
  if wanted == Setup { ..arranged, hold: wanted.hold } { return :hold(wanted.hold) }
  if wanted == Setup { ..arranged, putty: wanted.putty } { return :putty(wanted.putty) }
  if wanted == Setup { ..arranged, coin: wanted.coin } { return :coin(wanted.coin) }
  :order(order)
}

pub fn Move.as_order(self, arranged: Setup) -> Order {
  match self {
    :slide(overhang) => :arrange(arranged.slid_to(overhang))
    :hold(hold) => :arrange(Setup { ..arranged, hold })
    :putty(putty) => :arrange(Setup { ..arranged, putty })
    :coin(coin) => :arrange(Setup { ..arranged, coin })
    :order(order) => order
  }
}
