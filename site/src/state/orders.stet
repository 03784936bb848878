// What the player, or a trick, has asked the desk to do. Each order waits here as a command until
// the page next looks at the strip.
import ./desk
import ../rules/deck { Command }
import ../rules/motion { Motion }
import ../rules/setup { Setup }
import ../rules/shape { Bend }
import ../rules/tape { Tape }

const firm_pull = Bend { half: :down, amount: 0.9 }

// What the player or a take has asked for. A swinging strip takes a moment to glide there.
pub var arranged = Setup {}

// Those that have yet to be obeyed, oldest first.
pub var commands: List<Command> = []

// How many times the player has slid, pulled or twanged the strip.
pub var player_moves = 0

// How far the strip has ever been slid in while it was swinging.
var slid_in = 0.0
pub live has_swooped = @slid_in > 20.0

pub fn arrange(wanted: Setup) {
  // The strip is sent just what was asked for.
  claim @arranged == wanted and identical(@commands, old @commands + [:order(:arrange(wanted))])

  @arranged = wanted
  @commands.push(:order(:arrange(wanted)))
}

pub fn slide_to(overhang: F64) {
  claim @arranged == (old @arranged).slid_to(overhang)
  claim identical(@commands, old @commands + [:order(:arrange(@arranged))])

  // Only a strip that really moves in counts toward the swoop.
  claim if @arranged.overhang >= old @arranged.overhang { identical(@slid_in, old @slid_in) }

  @player_moves += 1
  slid = @arranged.slid_to(overhang)
  if desk.strip.state == :swinging and slid.overhang < @arranged.overhang {
    @slid_in += @arranged.overhang - slid.overhang
  }

  arrange(slid)
}

pub fn pull(bend: Bend) {
  @player_moves += 1
  @commands.push(:order(:pull(bend)))
}

pub fn release() { @commands.push(:order(:release)) }
pub fn hush() { @commands.push(:order(:hush)) }

pub fn twang(bend: Bend = firm_pull) {
  pull(bend)
  release()
}

// A twang that isn't the player's own.
pub fn flick() {
  @commands.extend([:order(:pull(firm_pull)), :order(:release)])
}

pub fn record() { @commands.push(:record) }
pub fn stop() { @commands.push(:stop) }

pub fn play(tape: Tape) {
  @arranged = tape.setup
  @commands.push(:play(tape))
}

// The first `count` commands have been obeyed, and have left the strip like this.
pub fn cross_off(count: Size, strip: Motion) {
  @commands.remove_range(0, count)

  // The controls follow a take, unless they're ahead of the strip.
  if not @commands.any(command => command is :order(:arrange(_)) | :play(_)) {
    @arranged = strip.arranged()
  }
}
