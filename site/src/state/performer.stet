// Plays a trick, until it's over or the player takes the strip back.
import ./frames { each_frame }
import ./orders
import ../rules/tricks { Trick }

pub var playing: Trick? = none

pub fn start_or_stop(trick: Trick) {
  orders.hush()
  @playing = if @playing == trick { none } else { trick }
}

pub fn stop() { @playing = none }

task perform {
  restart on @playing

  trick = @playing else return
  var elapsed = 0.0, twangs = 0
  await each_frame(seconds => {
    orders.arrange(orders.arranged.slid_to(trick.overhang_at(elapsed, orders.arranged)))
    due = trick.twangs_by(elapsed)
    if replace(edit twangs, due) < due { orders.flick() }
    elapsed += seconds
    if elapsed > trick.seconds { @playing = none }
  })
}

task give_way {
  restart on orders.player_moves

  @playing = none
}
