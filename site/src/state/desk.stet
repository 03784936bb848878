// What's on the desk now, and the orders that are on their way to it.
import browser
import sound
import worker { Kept }
import ./speaker
import ../rules/film { Film, sample }
import ../rules/instrument { Instrument }
import ../rules/motion { Motion, Order, ticks_a_second }
import ../rules/setup { Setup }
import ../rules/shape { Bend }

const firm_pull = Bend { half: :down, amount: 0.9 }

// A browser may say that it's playing while its device takes no samples. After this many seconds of
// that, the twang goes on in silence until it takes some again.
const longest_stall = 0.4

// What the player has asked for. A swinging strip takes a moment to glide there.
pub var arranged = Setup {}

pub var strip = Motion(Setup {})

// The latest twang.
pub var film = sample()

var orders: List<Order> = []
var last_frame = 0.0

// The total at the end of a twang that the page had to finish without the audio thread's answer.
var total_unanswered = 0

// How many times the player has slid, pulled or twanged the strip.
pub var player_moves = 0

// How far the strip has ever been slid in while it was swinging.
var slid_in = 0.0
pub live has_swooped = @slid_in > 20.0

live is_busy = @strip.state == :swinging or not @orders.is_empty()

pub fn arrange(wanted: Setup) {
  // The strip is sent just what was asked for.
  claim @arranged == wanted and identical(@orders, old @orders + [:arrange(wanted)])

  @arranged = wanted
  @orders.push(:arrange(wanted))
}

pub fn slide_to(overhang: F64) {
  claim @arranged == (old @arranged).slid_to(overhang)
  claim identical(@orders, old @orders + [:arrange(@arranged)])

  // Only a strip that really moves in counts toward the swoop.
  claim if @arranged.overhang >= old @arranged.overhang { identical(@slid_in, old @slid_in) }

  @player_moves += 1
  slid = @arranged.slid_to(overhang)
  if @strip.state == :swinging and slid.overhang < @arranged.overhang {
    @slid_in += @arranged.overhang - slid.overhang
  }

  arrange(slid)
}

pub fn pull(bend: Bend) {
  @player_moves += 1
  @orders.push(:pull(bend))
}

pub fn release() { @orders.push(:release) }
pub fn hush() { @orders.push(:hush) }

pub fn twang(bend: Bend = firm_pull) {
  pull(bend)
  release()
}

// A twang that isn't the player's own.
pub fn flick() { @orders.extend([:pull(firm_pull), :release]) }

// The strip moves on the audio thread whenever there's sound, and the page only watches. So the
// count that's shown comes from the very ticks that were heard.
task keep_time {
  await race(() => await until speaker.is_wanted, () => await play_silently())
  await play_aloud()
  speaker.give_up()
  await play_silently()
}

fn play_silently() {
  loop { move_silently(await next_busy_frame()) }
}

// This returns only if the browser can't make sound.
fn play_aloud() {
  context = speaker.open() else return
  var (node, instrument) =
    await sound.keep(context, () => Instrument(Motion(Setup {})), Instrument.fill) else return

  node.connect(context.destination)
  var is_aloud = false, stalled_for = 0.0
  loop {
    seconds = if is_aloud { await next_frame_or_mute() } else { await next_busy_frame() }
    if @strip.state != :swinging { stalled_for = 0.0 }
    is_on = speaker.is_wanted and context.state == :running
    if is_on and not is_aloud and stalled_for >= longest_stall {
      if await instrument.run((edit it) => it.is_awake) { stalled_for = 0.0 }
    }

    was_aloud = replace(edit is_aloud, is_on and stalled_for < longest_stall)
    if is_aloud {
      ticks_before = @strip.ticks
      await move_aloud(edit instrument, starts_afresh: not was_aloud)
      stalled_for = if @strip.ticks == ticks_before { stalled_for + min(seconds, 0.1) } else { 0.0 }
    } else if was_aloud {
      await take_back(edit instrument)
    } else {
      move_silently(seconds)
    }
  }
}

fn move_aloud(edit instrument: Kept<Instrument>, starts_afresh: Bool) {
  (latest, sent) = (@strip, @orders)
  moved = await instrument.run((edit it) => {
    if starts_afresh { it.take_up(latest) }
    it.obey(sent)
    it.motion
  })

  report(moved, sent.size)
}

// The audio thread has played on since the page last looked, for seconds if the tab is hidden. So
// the page asks where it has got to, and goes on from there.
fn take_back(edit instrument: Kept<Instrument>) {
  last_seen = copy @strip
  go_on_if_unanswered()
  moved = await instrument.run((edit it) => it.hand_back())
  if @strip == last_seen {
    report(moved, 0)
  } else {
    // The page has gone on from its last look, and may be behind what was heard. So the rest of
    // that twang stays silent, and if it's cut short, the answer makes up its count.
    await until not is_swinging(last_seen.twangs)
    @strip.count_missed(moved, @total_unanswered)
  }

  go_on_if_unanswered.stop()
}

// A browser might freeze the audio thread for as long as its sound is interrupted.
action go_on_if_unanswered() {
  restart if running

  await sleep(1s)
  twang = @strip.twangs
  while is_swinging(twang) { move_silently(await next_busy_frame()) }

  // A frame's orders come after its ticks, so any new twang hasn't slapped yet.
  @total_unanswered = @strip.total_contacts
  await play_silently()
}

fn is_swinging(twang: Int) -> Bool { @strip.twangs == twang and @strip.state == :swinging }

// Another tab can switch the sound off while this one is hidden, and gets no frames.
fn next_frame_or_mute() -> F64 {
  await race(
    () => await next_busy_frame(),
    () => {
      await until not speaker.is_wanted
      0.0
    },
  )
}

// Waits until there's something to do, and returns the seconds since the frame before.
fn next_busy_frame() -> F64 {
  await until @is_busy
  now = await Window.next_frame()
  (now - replace(edit @last_frame, now)) / 1000.0
}

fn move_silently(seconds: F64) {
  var moved = copy @strip

  // A hidden tab gets no frames, so a long gap counts as a short one.
  ticks = (seconds * F64(ticks_a_second)).round().to_int_clamped(0, ticks_a_second / 4)

  // A twang waits for a speaker that's waking up, so that its first slaps aren't lost.
  if not speaker.wake.running {
    for _ in 0..ticks { _ = moved.step() }
  }

  for order in @orders { moved.obey(order) }
  report(moved, @orders.size)
}

// More orders may have joined the queue while the first ones were with the audio thread.
fn report(moved: Motion, obeyed: Size) {
  @orders.remove_range(0, obeyed)
  is_new_twang = moved.twangs != @strip.twangs and moved.state == :swinging
  if is_new_twang { @film = Film(moved) } else if @strip.state == :swinging { @film.add(moved) }
  @strip = moved
}
