// Hands the strip to the audio thread whenever there's sound, and takes it back when there isn't.
// While it's there the page only watches, so the count that's shown comes from the very ticks that
// were heard.
import browser
import sound
import worker { Kept }
import ./desk
import ./orders
import ./speaker
import ./timekeeper { Wakeup, move_silently, next_wakeup, play_silently }
import ../rules/deck { Deck }
import ../rules/instrument { Instrument }
import ../rules/motion { Motion }
import ../rules/setup { Setup }

// A browser may say that it's playing while its device takes no samples. After this many seconds of
// that, the twang goes on in silence until it takes some again.
const longest_stall = 0.4

// The total at the end of a performance that the page had to finish without the audio thread.
var total_unanswered = 0

task keep_strip_moving {
  await race(() => await until speaker.is_wanted, () => await play_silently())
  await play_aloud()
  speaker.give_up()
  await play_silently()
}

// This returns only if the browser can't make sound.
fn play_aloud() {
  context = speaker.open() else return
  var (node, instrument) =
    await sound.keep(context, () => Instrument(Motion(Setup {})), Instrument.fill) else return

  node.connect(context.destination)
  var is_aloud = false, stalled_for = 0.0
  loop {
    wakeup = if is_aloud { await next_wakeup_unless_muted() } else { some(await next_wakeup()) }
    if not desk.is_moving() { stalled_for = 0.0 }
    is_on = speaker.is_wanted and context.state == :running
    if is_on and not is_aloud and stalled_for >= longest_stall {
      if await instrument.run((edit it) => it.is_awake) { stalled_for = 0.0 }
    }

    was_aloud = replace(edit is_aloud, is_on and stalled_for < longest_stall)
    if is_aloud {
      before = clocks()
      await move_aloud(edit instrument, starts_afresh: not was_aloud)
      if clocks() != before {
        stalled_for = 0.0
      } else if wakeup is some(:frame(seconds)) {
        stalled_for += min(seconds, 0.1)
      }
    } else if was_aloud {
      await take_back(edit instrument)
    } else if wakeup is some(silent) {
      move_silently(silent)
    }
  }
}

// Another tab can switch the sound off while this one is hidden, and gets no frames.
fn next_wakeup_unless_muted() -> Wakeup? {
  await race(
    () => some(await next_wakeup()),
    () => {
      await until not speaker.is_wanted
      none
    },
  )
}

// Between a take's twangs, only the deck's clock runs.
fn clocks() -> (Int, Int) { (desk.strip.ticks, desk.deck.elapsed) }

fn move_aloud(edit instrument: Kept<Instrument>, starts_afresh: Bool) {
  latest: (Motion, Deck)? = if starts_afresh { (desk.strip, desk.deck) } else { none }
  sent = copy orders.commands
  look = await instrument.run((edit it) => {
    if latest is some((page_strip, page_deck)) { it.take_up(page_strip, page_deck) }
    seen = it.look()
    it.obey(sent)
    seen
  })

  desk.catch_up(look, sent.size)
}

// The audio thread has played on since the page last looked, for seconds if the tab is hidden. So
// the page asks where it has got to, and goes on from there.
fn take_back(edit instrument: Kept<Instrument>) {
  last_seen = (copy desk.strip, copy desk.deck)
  performance = desk.performance
  go_on_if_unanswered()
  look = await instrument.run((edit it) => it.hand_back())
  if (desk.strip, desk.deck) == last_seen {
    desk.catch_up(look, 0)
  } else {
    // The page has gone on from its last look, and may be behind what was heard. So the rest of
    // that twang or take stays silent, and if it's cut short, the answer makes up its count.
    await until not desk.is_going_on(performance)
    desk.count_missed(performance, look.strip, @total_unanswered)
  }

  go_on_if_unanswered.stop()
}

// A browser might freeze the audio thread for as long as its sound is interrupted.
action go_on_if_unanswered() {
  restart if running

  await sleep(1s)
  performance = desk.performance
  while desk.is_going_on(performance) { move_silently(await next_wakeup()) }

  // A frame's orders come after its ticks, so any new twang hasn't slapped yet.
  @total_unanswered = desk.strip.total_contacts
  await play_silently()
}
