// Hands the strip to the audio thread whenever there's sound, and takes it back when there isn't.
// While it's there the page only watches, so the count that's shown comes from the very ticks that
// were heard.
import browser
import sound
import worker { Kept }
import ./desk
import ./orders
import ./speaker
import ./timekeeper { Wakeup, move_silently, next_wakeup, play_silently }
import ../rules/deck { Deck }
import ../rules/instrument { Instrument }
import ../rules/motion { Motion }
import ../rules/setup { Setup }

// A browser may say that it's playing while its device takes no samples. After this many seconds of
// that, the twang goes on in silence until it takes some again.
const longest_stall = 0.4

// A slow frame, or the first after a pause, adds at most this many seconds to a stall. So it takes
// several looks to find one.
const most_stall_a_frame = 0.1

// A browser might freeze the audio thread for as long as its sound is interrupted.
const longest_wait_for_answer = 1s

// How long the audio thread has had a moving strip without moving it.
var stalled_for = 0.0
live has_stalled = @stalled_for >= longest_stall

task keep_strip_moving {
  await race(() => await until speaker.is_wanted, () => await play_silently())
  await share_with_audio_thread()
  speaker.give_up()
  await play_silently()
}

// This returns only if the browser can't make sound.
fn share_with_audio_thread() {
  context = speaker.open() else return
  var (node, instrument) =
    await sound.keep(context, () => Instrument(Motion(Setup {})), Instrument.fill) else return

  node.connect(context.destination)
  loop {
    wakeup = await play_until_audible(edit instrument)
    await watch_while_audible(edit instrument, wakeup)
    await take_back(edit instrument)
  }
}

// Moves the strip in silence, and returns the first wakeup at which it could be heard instead.
fn play_until_audible(edit instrument: Kept<Instrument>) -> Wakeup {
  loop {
    wakeup = await next_wakeup()

    // A stall is over once the strip has stopped, or the device asks for samples again.
    if not desk.is_moving() { @stalled_for = 0.0 }
    if speaker.is_on() {
      if @has_stalled and await instrument.run((edit it) => it.is_awake) { @stalled_for = 0.0 }
      if not @has_stalled { return wakeup }
    }

    move_silently(wakeup)
  }
}

fn watch_while_audible(edit instrument: Kept<Instrument>, first: Wakeup) {
  await look_in(edit instrument, first, handing_over: (desk.strip, desk.deck))
  while await next_wakeup_unless_muted() is some(wakeup) and speaker.is_on() and not @has_stalled {
    await look_in(edit instrument, wakeup)
  }
}

// Another tab can switch the sound off while this one is hidden, and gets no frames.
fn next_wakeup_unless_muted() -> Wakeup? {
  await race(
    () => some(await next_wakeup()),
    () => {
      await until not speaker.is_wanted
      none
    },
  )
}

// Sends the audio thread the commands that are waiting, and learns how far it has got.
fn look_in(
  edit instrument: Kept<Instrument>,
  wakeup: Wakeup,
  take handing_over: (Motion, Deck)? = none,
) {
  before = clocks()
  sent = copy orders.commands
  look = await instrument.run((edit it) => {
    if handing_over is some((strip, deck)) { it.take_up(strip, deck) }
    seen = it.look()
    it.obey(sent)
    seen
  })

  desk.catch_up(look, sent.size)
  if clocks() != before or not desk.is_moving() {
    @stalled_for = 0.0
  } else if wakeup is :frame(seconds) {
    @stalled_for += min(seconds, most_stall_a_frame)
  }
}

// Between a take's twangs, only the deck's clock runs.
fn clocks() -> (Int, Int) { (desk.strip.ticks, desk.deck.elapsed) }

// The audio thread has played on since the page last looked, for seconds if the tab is hidden. So
// the page asks where it has got to, and goes on from there.
fn take_back(edit instrument: Kept<Instrument>) {
  last_seen = (copy desk.strip, copy desk.deck)
  performance = desk.performance
  play_silently_after(longest_wait_for_answer)
  answer = await instrument.run((edit it) => it.hand_back())
  if (desk.strip, desk.deck) == last_seen {
    desk.catch_up(answer, 0)
  } else {
    // The page has gone on from its last look, and may be behind what was heard. So the rest of
    // that twang or take stays silent, and if it's cut short, the answer makes up its count.
    await until not desk.is_going_on(performance)
    desk.count_missed(performance, answer.strip)
  }

  play_silently_after.stop()
}

action play_silently_after(delay: Duration) {
  restart if running

  await sleep(delay)
  await play_silently()
}
