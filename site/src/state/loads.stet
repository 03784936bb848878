// The putty and the coin. Each remembers how it was last used, so that it can be put back.
import ./orders
import ../rules/setup {
  Place, Putty, Setup, heaviest_putty, lightest_putty, nearest_place_to, within,
}

pub type Load = putty | coin

pub var lump = Putty { place: 20.0, grams: 10.0 }
pub var coin_place: Place = 60.0

pub fn is_on(load: Load) -> Bool {
  match load {
    :putty => orders.arranged.putty is not none
    :coin => orders.arranged.coin is not none
  }
}

pub fn set_on(load: Load, is_wanted: Bool) {
  orders.arrange(match load {
    :putty => Setup { ..orders.arranged, putty: if is_wanted { @lump } else { none } }
    :coin => Setup { ..orders.arranged, coin: if is_wanted { @coin_place } else { none } }
  })
}

pub fn put_at(load: Load, from_tip: F64) {
  // A load stays just where it's put.
  claim if load == :putty {
    orders.arranged.putty?.place == some(nearest_place_to(from_tip))
  }

  claim if load == :coin { orders.arranged.coin == some(nearest_place_to(from_tip)) }

  match load {
    :putty => @lump.place = nearest_place_to(from_tip)
    :coin => @coin_place = nearest_place_to(from_tip)
  }

  set_on(load, true)
}

pub fn weigh_putty(grams: F64) {
  @lump.grams = within(grams, lightest_putty, heaviest_putty)
  set_on(:putty, true)
}

// A take moves the loads too.
task follow_desk {
  restart on orders.arranged.putty, orders.arranged.coin

  if orders.arranged.putty is some(putty) { @lump = putty }
  if orders.arranged.coin is some(place) { @coin_place = place }
}
