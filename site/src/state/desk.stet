// What's on the desk now. It moves on either by the page's own ticks, or by catching up with the
// audio thread's.
import ./orders
import ./recorder
import ../rules/deck { Deck }
import ../rules/film { Film, sample }
import ../rules/instrument { Look }
import ../rules/motion { Motion }
import ../rules/setup { Setup }

pub var strip = Motion(Setup {})

// The latest twang.
pub var film = sample()

// It's given the same commands as the audio thread's, at the same ticks.
pub var deck = Deck()

// Each twang is a performance, except that all of a take is one. This has the total of slaps as
// each but the latest left it, and a performance's number is its place here.
var totals_after: List<Int> = []
pub live performance = @totals_after.size

// What the deck will be doing once it has had its commands, which the buttons show at once.
pub live mode = @deck.mode_after(orders.commands)

// How far a recording or a take has got.
pub live elapsed = if @deck.is_running() and orders.commands.all(command => command is :order(_)) {
  @deck.elapsed
} else {
  0
}

pub fn is_moving() -> Bool { @strip.state == :swinging or @deck.is_running() }

pub fn is_going_on(performance: Int) -> Bool {
  @performance == performance and (@strip.state == :swinging or @deck.mode == :playing)
}

// Plays these ticks in silence, and then obeys every command that's waiting.
pub fn run_for(ticks: Int) {
  var moved = copy @strip
  var running = replace(edit @deck, Deck())
  for _ in 0..ticks {
    _ = moved.step()
    if running.advance(edit moved) { show(moved) }
  }

  @deck = running
  obey_commands(moved, orders.commands.size)
  shelve_recordings()
}

// Goes to where the audio thread has got, and obeys the commands that were sent there. More may
// have joined the queue since.
pub fn catch_up(look: Look, commands_sent: Size) {
  @deck.catch_up(look.elapsed)
  for frame in look.cued { show(frame) }
  obey_commands(look.strip, commands_sent)
  shelve_recordings()
}

// The page has finished this performance by itself, and now learns that the audio thread had got to
// `heard`.
pub fn count_missed(performance: Int, heard: Motion) {
  counted = @totals_after.get(performance) else @strip.total_contacts
  @strip.count_missed(heard, counted, @performance == performance)
}

// Gives the first `count` commands to the strip as it was `seen`, and shows the result.
fn obey_commands(seen: Motion, count: Size) {
  var moved = copy seen
  for command in orders.commands[..count] { @deck.obey(command, edit moved) }
  orders.cross_off(count, moved)
  if moved.twangs != seen.twangs { @totals_after.push(moved.total_contacts) }
  show(moved)
}

fn shelve_recordings() {
  for recording in @deck.collect() { recorder.finish(recording) }
}

fn show(moved: Motion) {
  is_new_twang = moved.twangs != @strip.twangs and moved.state == :swinging
  if is_new_twang { @film = Film(moved) } else if @strip.state == :swinging { @film.add(moved) }
  @strip = moved
}
