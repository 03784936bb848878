// What's on the desk now, and the orders that are on their way to it.
import browser
import sound
import tab
import worker { Kept }
import ./recorder
import ./speaker
import ../rules/deck { Command, Deck }
import ../rules/film { Film, sample }
import ../rules/instrument { Instrument, Look }
import ../rules/motion { Motion, ticks_a_second }
import ../rules/setup { Setup }
import ../rules/shape { Bend }
import ../rules/tape { Tape }

const firm_pull = Bend { half: :down, amount: 0.9 }

// A browser may say that it's playing while its device takes no samples. After this many seconds of
// that, the twang goes on in silence until it takes some again.
const longest_stall = 0.4

// How often a hidden tab looks at its recording. A browser may stretch that to a second.
const hidden_look_gap = 250ms

// What the player or a take has asked for. A swinging strip takes a moment to glide there.
pub var arranged = Setup {}

pub var strip = Motion(Setup {})

// The latest twang.
pub var film = sample()

// It's given the same commands as the audio thread's, at the same ticks.
pub var deck = Deck()

var commands: List<Command> = []
var last_frame = 0.0

// Each twang is a performance, except that all of a take is one. This counts those that have begun.
var performances = 0

// The total at the end of one that the page had to finish without the audio thread's answer.
var total_unanswered = 0

// How many times the player has slid, pulled or twanged the strip.
pub var player_moves = 0

// How far the strip has ever been slid in while it was swinging.
var slid_in = 0.0
pub live has_swooped = @slid_in > 20.0

// What the deck will be doing once it has had its commands, which the buttons show at once.
pub live mode = @deck.mode_after(@commands)

// How far a recording or a take has got.
pub live elapsed = if @deck.is_running() and @commands.all(command => command is :order(_)) {
  @deck.elapsed
} else {
  0
}

live is_busy = is_moving() or not @commands.is_empty()

// A hidden tab gets no frames, but its commands still have to be obeyed, and a recording that the
// audio thread goes on with has to be kept when it ends.
live is_needed_unseen =
  not tab.visible and (not @commands.is_empty() or (@deck.mode == :recording and speaker.is_wanted))

fn is_moving() -> Bool { @strip.state == :swinging or @deck.is_running() }

pub fn arrange(wanted: Setup) {
  // The strip is sent just what was asked for.
  claim @arranged == wanted and identical(@commands, old @commands + [:order(:arrange(wanted))])

  @arranged = wanted
  @commands.push(:order(:arrange(wanted)))
}

pub fn slide_to(overhang: F64) {
  claim @arranged == (old @arranged).slid_to(overhang)
  claim identical(@commands, old @commands + [:order(:arrange(@arranged))])

  // Only a strip that really moves in counts toward the swoop.
  claim if @arranged.overhang >= old @arranged.overhang { identical(@slid_in, old @slid_in) }

  @player_moves += 1
  slid = @arranged.slid_to(overhang)
  if @strip.state == :swinging and slid.overhang < @arranged.overhang {
    @slid_in += @arranged.overhang - slid.overhang
  }

  arrange(slid)
}

pub fn pull(bend: Bend) {
  @player_moves += 1
  @commands.push(:order(:pull(bend)))
}

pub fn release() { @commands.push(:order(:release)) }
pub fn hush() { @commands.push(:order(:hush)) }

pub fn twang(bend: Bend = firm_pull) {
  pull(bend)
  release()
}

// A twang that isn't the player's own.
pub fn flick() {
  @commands.extend([:order(:pull(firm_pull)), :order(:release)])
}

pub fn record() { @commands.push(:record) }
pub fn stop() { @commands.push(:stop) }

pub fn play(tape: Tape) {
  @arranged = tape.setup
  @commands.push(:play(tape))
}

// The strip moves on the audio thread whenever there's sound, and the page only watches. So the
// count that's shown comes from the very ticks that were heard.
task keep_time {
  await race(() => await until speaker.is_wanted, () => await play_silently())
  await play_aloud()
  speaker.give_up()
  await play_silently()
}

fn play_silently() {
  loop { move_silently(await next_turn()) }
}

// This returns only if the browser can't make sound.
fn play_aloud() {
  context = speaker.open() else return
  var (node, instrument) =
    await sound.keep(context, () => Instrument(Motion(Setup {})), Instrument.fill) else return

  node.connect(context.destination)
  var is_aloud = false, stalled_for = 0.0
  loop {
    seconds = if is_aloud { await next_turn_or_mute() } else { await next_turn() }
    if not is_moving() { stalled_for = 0.0 }
    is_on = speaker.is_wanted and context.state == :running
    if is_on and not is_aloud and stalled_for >= longest_stall {
      if await instrument.run((edit it) => it.is_awake) { stalled_for = 0.0 }
    }

    was_aloud = replace(edit is_aloud, is_on and stalled_for < longest_stall)
    if is_aloud {
      before = clocks()
      await move_aloud(edit instrument, starts_afresh: not was_aloud)
      stalled_for = if clocks() == before { stalled_for + min(seconds, 0.1) } else { 0.0 }
    } else if was_aloud {
      await take_back(edit instrument)
    } else {
      move_silently(seconds)
    }
  }
}

// Between a take's twangs, only the deck's clock runs.
fn clocks() -> (Int, Int) { (@strip.ticks, @deck.elapsed) }

fn move_aloud(edit instrument: Kept<Instrument>, starts_afresh: Bool) {
  latest: (Motion, Deck)? = if starts_afresh { (@strip, @deck) } else { none }
  sent = copy @commands
  look = await instrument.run((edit it) => {
    if latest is some((page_strip, page_deck)) { it.take_up(page_strip, page_deck) }
    seen = it.look()
    it.obey(sent)
    seen
  })

  catch_up(look, sent.size)
}

fn catch_up(look: Look, obeyed: Size) {
  @deck.catch_up(look.elapsed)
  for frame in look.cued { show(frame) }
  report(look.strip, obeyed)
}

// The audio thread has played on since the page last looked, for seconds if the tab is hidden. So
// the page asks where it has got to, and goes on from there.
fn take_back(edit instrument: Kept<Instrument>) {
  last_seen = (copy @strip, copy @deck)
  performance = @performances
  go_on_if_unanswered()
  look = await instrument.run((edit it) => it.hand_back())
  if (@strip, @deck) == last_seen {
    catch_up(look, 0)
  } else {
    // The page has gone on from its last look, and may be behind what was heard. So the rest of
    // that twang or take stays silent, and if it's cut short, the answer makes up its count.
    await until not is_going_on(performance)
    @strip.count_missed(look.strip, @total_unanswered, @performances == performance)
  }

  go_on_if_unanswered.stop()
}

// A browser might freeze the audio thread for as long as its sound is interrupted.
action go_on_if_unanswered() {
  restart if running

  await sleep(1s)
  performance = @performances
  while is_going_on(performance) { move_silently(await next_turn()) }

  // A frame's orders come after its ticks, so any new twang hasn't slapped yet.
  @total_unanswered = @strip.total_contacts
  await play_silently()
}

fn is_going_on(performance: Int) -> Bool {
  @performances == performance and (@strip.state == :swinging or @deck.mode == :playing)
}

// Another tab can switch the sound off while this one is hidden, and gets no frames.
fn next_turn_or_mute() -> F64 {
  await race(
    () => await next_turn(),
    () => {
      await until not speaker.is_wanted
      0.0
    },
  )
}

// Waits until there's something to do, and returns the seconds since the frame before. That's zero
// in a hidden tab, where a silent strip waits.
fn next_turn() -> F64 {
  await until @is_busy
  await race(
    () => {
      now = await Window.next_frame()
      (now - replace(edit @last_frame, now)) / 1000.0
    },
    () => {
      await until @is_needed_unseen
      if @commands.is_empty() { await sleep(hidden_look_gap) }
      0.0
    },
  )
}

fn move_silently(seconds: F64) {
  if seconds == 0.0 and @commands.is_empty() { return }
  var moved = copy @strip

  // A hidden tab gets no frames, so a long gap counts as a short one.
  ticks = (seconds * F64(ticks_a_second)).round().to_int_clamped(0, ticks_a_second / 4)

  // A twang waits for a speaker that's waking up, so that its first slaps aren't lost.
  if not speaker.wake.running {
    var running = replace(edit @deck, Deck())
    for _ in 0..ticks {
      _ = moved.step()
      if running.advance(edit moved) { show(moved) }
    }

    @deck = running
  }

  report(moved, @commands.size)
}

// More commands may have joined the queue while the first ones were with the audio thread.
fn report(seen: Motion, obeyed: Size) {
  var moved = copy seen
  for command in @commands[..obeyed] { @deck.obey(command, edit moved) }
  @commands.remove_range(0, obeyed)
  if moved.twangs != seen.twangs { @performances += 1 }
  show(moved)

  // The controls follow a take, unless they're ahead of the strip.
  if not @commands.any(command => command is :order(:arrange(_)) | :play(_)) {
    @arranged = moved.arranged()
  }

  for recording in @deck.collect() { recorder.finish(recording) }
}

fn show(moved: Motion) {
  is_new_twang = moved.twangs != @strip.twangs and moved.state == :swinging
  if is_new_twang { @film = Film(moved) } else if @strip.state == :swinging { @film.add(moved) }
  @strip = moved
}
