// What's on the desk now. This also keeps its time, and hands it to the audio thread and back.
import browser
import sound
import tab
import worker { Kept }
import ./orders
import ./recorder
import ./speaker
import ../rules/deck { Deck }
import ../rules/film { Film, sample }
import ../rules/instrument { Instrument, Look }
import ../rules/motion { Motion, ticks_a_second }
import ../rules/setup { Setup }

// A browser may say that it's playing while its device takes no samples. After this many seconds of
// that, the twang goes on in silence until it takes some again.
const longest_stall = 0.4

// How often a hidden tab looks at its recording. A browser may stretch that to a second.
const hidden_look_gap = 250ms

pub var strip = Motion(Setup {})

// The latest twang.
pub var film = sample()

// It's given the same commands as the audio thread's, at the same ticks.
pub var deck = Deck()

var last_frame = 0.0

// Each twang is a performance, except that all of a take is one. This counts those that have begun.
var performances = 0

// The total at the end of one that the page had to finish without the audio thread's answer.
var total_unanswered = 0

// What the deck will be doing once it has had its commands, which the buttons show at once.
pub live mode = @deck.mode_after(orders.commands)

// How far a recording or a take has got.
pub live elapsed = if @deck.is_running() and orders.commands.all(command => command is :order(_)) {
  @deck.elapsed
} else {
  0
}

live is_busy = is_moving() or not orders.commands.is_empty()

// A hidden tab gets no frames, but its commands still have to be obeyed, and a recording that the
// audio thread goes on with has to be kept when it ends.
live is_needed_unseen = not tab.visible
  and (not orders.commands.is_empty() or (@deck.mode == :recording and speaker.is_wanted))

fn is_moving() -> Bool { @strip.state == :swinging or @deck.is_running() }

// The strip moves on the audio thread whenever there's sound, and the page only watches. So the
// count that's shown comes from the very ticks that were heard.
task keep_time {
  await race(() => await until speaker.is_wanted, () => await play_silently())
  await play_aloud()
  speaker.give_up()
  await play_silently()
}

fn play_silently() {
  loop { move_silently(await next_turn()) }
}

// This returns only if the browser can't make sound.
fn play_aloud() {
  context = speaker.open() else return
  var (node, instrument) =
    await sound.keep(context, () => Instrument(Motion(Setup {})), Instrument.fill) else return

  node.connect(context.destination)
  var is_aloud = false, stalled_for = 0.0
  loop {
    seconds = if is_aloud { await next_turn_or_mute() } else { await next_turn() }
    if not is_moving() { stalled_for = 0.0 }
    is_on = speaker.is_wanted and context.state == :running
    if is_on and not is_aloud and stalled_for >= longest_stall {
      if await instrument.run((edit it) => it.is_awake) { stalled_for = 0.0 }
    }

    was_aloud = replace(edit is_aloud, is_on and stalled_for < longest_stall)
    if is_aloud {
      before = clocks()
      await move_aloud(edit instrument, starts_afresh: not was_aloud)
      stalled_for = if clocks() == before { stalled_for + min(seconds, 0.1) } else { 0.0 }
    } else if was_aloud {
      await take_back(edit instrument)
    } else {
      move_silently(seconds)
    }
  }
}

// Between a take's twangs, only the deck's clock runs.
fn clocks() -> (Int, Int) { (@strip.ticks, @deck.elapsed) }

fn move_aloud(edit instrument: Kept<Instrument>, starts_afresh: Bool) {
  latest: (Motion, Deck)? = if starts_afresh { (@strip, @deck) } else { none }
  sent = copy orders.commands
  look = await instrument.run((edit it) => {
    if latest is some((page_strip, page_deck)) { it.take_up(page_strip, page_deck) }
    seen = it.look()
    it.obey(sent)
    seen
  })

  catch_up(look, sent.size)
}

fn catch_up(look: Look, obeyed: Size) {
  @deck.catch_up(look.elapsed)
  for frame in look.cued { show(frame) }
  report(look.strip, obeyed)
}

// The audio thread has played on since the page last looked, for seconds if the tab is hidden. So
// the page asks where it has got to, and goes on from there.
fn take_back(edit instrument: Kept<Instrument>) {
  last_seen = (copy @strip, copy @deck)
  performance = @performances
  go_on_if_unanswered()
  look = await instrument.run((edit it) => it.hand_back())
  if (@strip, @deck) == last_seen {
    catch_up(look, 0)
  } else {
    // The page has gone on from its last look, and may be behind what was heard. So the rest of
    // that twang or take stays silent, and if it's cut short, the answer makes up its count.
    await until not is_going_on(performance)
    @strip.count_missed(look.strip, @total_unanswered, @performances == performance)
  }

  go_on_if_unanswered.stop()
}

// A browser might freeze the audio thread for as long as its sound is interrupted.
action go_on_if_unanswered() {
  restart if running

  await sleep(1s)
  performance = @performances
  while is_going_on(performance) { move_silently(await next_turn()) }

  // A frame's orders come after its ticks, so any new twang hasn't slapped yet.
  @total_unanswered = @strip.total_contacts
  await play_silently()
}

fn is_going_on(performance: Int) -> Bool {
  @performances == performance and (@strip.state == :swinging or @deck.mode == :playing)
}

// Another tab can switch the sound off while this one is hidden, and gets no frames.
fn next_turn_or_mute() -> F64 {
  await race(
    () => await next_turn(),
    () => {
      await until not speaker.is_wanted
      0.0
    },
  )
}

// Waits until there's something to do, and returns the seconds since the frame before. That's zero
// in a hidden tab, where a silent strip waits.
fn next_turn() -> F64 {
  await until @is_busy
  await race(
    () => {
      now = await Window.next_frame()
      (now - replace(edit @last_frame, now)) / 1000.0
    },
    () => {
      await until @is_needed_unseen
      if orders.commands.is_empty() { await sleep(hidden_look_gap) }
      0.0
    },
  )
}

fn move_silently(seconds: F64) {
  if seconds == 0.0 and orders.commands.is_empty() { return }
  var moved = copy @strip

  // A hidden tab gets no frames, so a long gap counts as a short one.
  ticks = (seconds * F64(ticks_a_second)).round().to_int_clamped(0, ticks_a_second / 4)

  // A twang waits for a speaker that's waking up, so that its first slaps aren't lost.
  if not speaker.wake.running {
    var running = replace(edit @deck, Deck())
    for _ in 0..ticks {
      _ = moved.step()
      if running.advance(edit moved) { show(moved) }
    }

    @deck = running
  }

  report(moved, orders.commands.size)
}

// More commands may have joined the queue while the first ones were with the audio thread.
fn report(seen: Motion, obeyed: Size) {
  var moved = copy seen
  for command in orders.commands[..obeyed] { @deck.obey(command, edit moved) }
  orders.cross_off(obeyed, moved)
  if moved.twangs != seen.twangs { @performances += 1 }
  show(moved)

  for recording in @deck.collect() { recorder.finish(recording) }
}

fn show(moved: Motion) {
  is_new_twang = moved.twangs != @strip.twangs and moved.state == :swinging
  if is_new_twang { @film = Film(moved) } else if @strip.state == :swinging { @film.add(moved) }
  @strip = moved
}
