// Why a take comes back exactly. Nothing calls these functions, which are here to be proved. Two
// strips are alike once they've been let go in the same way, and stay alike for as long as they get
// the same orders at the same ticks.
import ./deck { begin }
import ./motion { Motion, Order, are_alike }
import ./setup { Setup }
import ./shape { Bend }

// Whatever was on the desk when a take is played leaves no trace.
pub fn begin_alike(edit one: Motion, edit other: Motion, setup: Setup, first_pull: Bend) {
  claim are_alike(one, other)

  begin(edit one, setup, first_pull)
  begin(edit other, setup, first_pull)
}

pub fn obey_alike(edit one: Motion, edit other: Motion, order: Order) {
  proved require are_alike(one, other)
  claim are_alike(one, other)

  one.obey(order)
  other.obey(order)
}

// They have the same slap and the same clink, to the last bit, or none.
pub fn step_alike(edit one: Motion, edit other: Motion) -> ProofOnly<Bool> {
  proved require are_alike(one, other)
  claim result and are_alike(one, other)

  (impacts, other_impacts) = (one.step(), other.step())
  proof_only(identical(impacts, other_impacts))
}
