// The tape deck, which stands between the player and the strip. It keeps time in the strip's own
// ticks, so a take is the same at any frame rate, with the sound on or off.
import ./motion { Motion, Order }
import ./setup { Setup }
import ./shape { Bend }
import ./tape { Cue, Elapsed, Move, Tape, longest_take }

// A recording is `waiting` until its first twang.
pub type Mode = idle | waiting | recording | playing

pub type Command = order(Order) | record | play(Tape) | stop

// How a recording turned out. It's blank if nothing was twanged.
pub type Recording = blank | made(Tape)

pub type Deck {
  pub readonly mode: Mode = :idle,
  pub readonly elapsed: Elapsed = 0,
  // The one that's being recorded or played.
  tape: Tape = Tape { setup: Setup {}, first_pull: Bend {} },
  next_cue: Size = 0,
  // The recordings that have ended, and have yet to be collected.
  ended: List<Recording> = [],
}

pub fn Deck.new() -> Deck { Deck {} }

pub fn Deck.is_running(self) -> Bool { @mode is :recording | :playing }

// This doesn't foresee the twang that a recording is waiting for.
pub fn Deck.mode_after(self, commands: [Command]) -> Mode {
  var mode = @mode
  for command in commands {
    mode = match command {
      :order(_) => if mode == :playing { :idle } else { mode }
      :record => :waiting
      :play(_) => :playing
      :stop => :idle
    }
  }

  mode
}

pub fn Deck.collect(edit self) -> List<Recording> { replace(edit @ended, []) }

pub fn Deck.obey(edit self, command: Command, edit strip: Motion) {
  // No command adds to the total, even one that starts a take.
  claim strip.total_contacts == old strip.total_contacts

  // An order goes to the strip as it is. Nothing else does, unless a take was bending the strip.
  claim if command is :order(order) { Motion.obey(order: order) called }
  claim if command is :order(_) and not (old @mode == :playing and old strip.state == :held) {
    Motion.obey.calls.size == 1
  }

  // The player's order ends a take, and doesn't itself stop a strip that's buzzing.
  claim if command is :order(_) { @mode != :playing }
  claim if command is :order(:arrange(wanted))
      and old strip.state == :swinging
      and wanted.strip == old strip.setup.strip {
    strip.state == :swinging and identical(strip.swing, old strip.swing)
  }

  // A recording gets each order, at its tick, unless the order changed nothing.
  claim if old @mode == :recording and command is :order(order) and strip != old strip {
    @mode == :recording
      and @tape.cues.size == old @tape.cues.size + 1
      and identical(@tape.cues[..@tape.cues.size - 1], old @tape.cues[..])
      and @tape.cues.last() is some(cue)
      and cue.tick == @elapsed
      and cue.move.as_order((old strip).arranged()) == order
  }

  // However else it's ended, all of it is handed over.
  claim if old @mode == :recording and command is not :order(_) {
    identical(@ended, old @ended + [:made(Tape { ..old @tape, ticks: old @elapsed })])
  }

  match command {
    :order(order) => @pass_on(order, edit strip)
    :record => {
      @stop(edit strip)
      @mode = :waiting
    }
    :play(tape) => @play(tape, edit strip)
    :stop => @stop(edit strip)
  }
}

fn Deck.pass_on(edit self, order: Order, edit strip: Motion) {
  if @mode == :playing {
    @mode = :idle

    // Nobody is left to let go of a strip that the take was bending.
    if strip.state == :held { strip.obey(:hush) }
  }

  before = copy strip
  strip.obey(order)
  if @mode == :recording and strip != before {
    @tape.cues.push(Cue { tick: @elapsed, move: Move(order, before.arranged()) })
  } else if @mode == :waiting and strip.twangs != before.twangs {
    first_pull = Bend { half: strip.half, amount: strip.swing }
    @start(:recording, Tape { setup: strip.setup, first_pull, ticks: longest_take })
  }
}

fn Deck.play(edit self, tape: Tape, edit strip: Motion) {
  @finish()
  begin(edit strip, tape.setup, tape.first_pull)
  @start(:playing, tape)
  @do_what_is_due(edit strip)
}

pub fn begin(edit strip: Motion, setup: Setup, first_pull: Bend) {
  strip.obey(:hush)
  strip.obey(:arrange(setup))
  strip.obey(:pull(first_pull))
  strip.obey(:release)
}

fn Deck.start(edit self, mode: Mode, tape: Tape) {
  (@mode, @tape, @elapsed, @next_cue) = (mode, tape, 0, 0)
}

fn Deck.stop(edit self, edit strip: Motion) {
  strip.obey(:hush)
  @finish()
}

fn Deck.finish(edit self) {
  if @mode == :waiting { @ended.push(:blank) }
  if @mode == :recording { @ended.push(:made(Tape { ..@tape, ticks: @elapsed })) }
  @mode = :idle
}

// Moves on by a tick, just after the strip has. It returns whether a take gave the strip an order.
pub fn Deck.advance(edit self, edit strip: Motion) -> ignorable Bool {
  claim strip.total_contacts == old strip.total_contacts
  claim if not old @is_running() { identical(strip, old strip) and identical(self, old self) }
  claim if old @is_running() { @elapsed == old @elapsed + 1 }

  // Only a take that's playing can start a twang's counts again.
  claim if old @mode != :playing {
    @mode != :playing and strip.contacts == old strip.contacts and strip.clinks == old strip.clinks
  }

  if not @is_running() { return false }
  cues_done = @next_cue
  @elapsed += 1
  @do_what_is_due(edit strip)
  @next_cue > cues_done
}

// Moves on to where the audio thread's copy of this deck has got. The strip has been seen to there.
pub fn Deck.catch_up(edit self, elapsed: Elapsed) {
  if not @is_running() { return }
  @elapsed = elapsed
  if @mode == :playing {
    @next_cue = @tape.cues.partition_point(cue => cue.tick <= elapsed)
  }

  if @elapsed >= @tape.ticks { @finish() }
}

fn Deck.do_what_is_due(edit self, edit strip: Motion) {
  // No cue is early, and none that's due is left for later.
  claim every i in old @next_cue..@next_cue { @tape.cues[i].tick <= @elapsed }
  claim if old @mode == :playing and @tape.cues.get(@next_cue) is some(next) {
    next.tick > @elapsed
  }

  while @mode == :playing and @tape.cues.get(@next_cue) is some(cue) and cue.tick <= @elapsed {
    strip.obey(cue.move.as_order(strip.arranged()))
    @next_cue += 1
  }

  if @elapsed >= @tape.ticks { @stop(edit strip) }
}
