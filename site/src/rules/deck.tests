import ./helpers { full_pull, twanged }
import ./motion { Impacts, ticks_a_second }
import ./setup { Putty }
import ./take { Take }

const second = ticks_a_second
const firm_pull = Bend { amount: 0.9 }

// A deck and its strip. `blows` has each slap and clink, with its tick and the setup at the time.
data Desk {
  strip: Motion = Motion(Setup {}),
  deck: Deck = Deck(),
  now: Int = 0,
  blows: List<(Int, Impacts, Setup)> = [],
}

fn Desk.press(edit self, command: Command) { @deck.obey(command, edit @strip) }

fn Desk.twang(edit self, bend: Bend = firm_pull) {
  @press(:order(:pull(bend)))
  @press(:order(:release))
}

fn Desk.run(edit self, ticks: Int) {
  for _ in 0..ticks {
    impacts = @strip.step()
    if impacts != Impacts {} { @blows.push((@now, impacts, @strip.setup)) }
    @deck.advance(edit @strip)
    @now += 1
  }
}

fn Desk.only_take(edit self) -> Take {
  [:made(tape)] = @deck.collect() else panic("there isn't just one recording")
  Take(0, "Take 1", tape)
}

fn recording(setup: Setup = Setup {}, bend: Bend = firm_pull) -> Desk {
  var desk = Desk {}
  desk.press(:record)
  desk.press(:order(:arrange(setup)))
  desk.twang(bend: bend)
  desk
}

test "a recording with no twang is blank, however much else is done" {
  var desk = Desk { strip: twanged(Setup {}) }
  desk.press(:record)
  expect desk.strip.state == :still
  desk.press(:order(:arrange(Setup { coin: 20.0 })))
  desk.twang(bend: Bend { amount: 0.001 })
  desk.run(31 * second)
  expect desk.deck.mode == :waiting
  desk.press(:stop)
  expect desk.deck.collect() == [:blank] and desk.deck.collect() == []
}

test "a take runs from its first twang until its last comes to rest" {
  var desk = Desk {}
  desk.press(:record)
  desk.run(2 * second)
  desk.twang()
  desk.run(6 * second)
  desk.press(:order(:arrange(Setup { strip: :spoon })))
  desk.press(:stop)
  made = desk.only_take()
  expect made.slaps == 148 and made.tape.ticks == desk.strip.ticks and made.tape.cues == []
}

test "a take ends where its last twang was caught, and leaves the strip lying still" {
  catching = each(
    Command.stop,
    Command.order(:pull(full_pull)),
    Command.order(:arrange(Setup { strip: :spoon })),
  )

  var desk = recording()
  desk.run(4800)
  desk.press(catching)
  desk.run(4800)
  desk.press(:stop)
  made = desk.only_take()
  expect made.slaps == 4 and made.tape.ticks == 4800

  var other = Desk {}
  other.press(:play(made.tape))
  other.run(4800)
  expect other.deck.mode == :idle and other.strip.state == :still
  expect other.strip.setup == desk.strip.setup
}

// The first slap is at 20.8 ms, and 147 more cycles at 38.245 Hz bring that to 3.864 s.
test "a recording ends by itself at 30 seconds, to the tick" {
  (twangs_again, slaps, ticks) = each((true, 224, 30 * second), (false, 148, 185_475))
  var desk = recording()
  desk.run(28 * second)
  if twangs_again { desk.twang() }
  desk.run(2 * second - 1)
  expect desk.deck.mode == :recording
  desk.run(1)
  expect desk.deck.mode == :idle and desk.strip.state == :still
  made = desk.only_take()
  expect made.slaps == slaps == desk.strip.total_contacts and made.tape.ticks == ticks
}

test "whatever was played, on whatever desk, every slap and clink comes back exactly" (
  setup: Setup,
  bend: Bend,
  turns: [(u8, Move, Bend?); 8],
  other_setup: Setup,
) {
  var desk = recording(setup: setup, bend: Bend { ..bend, amount: max(bend.amount, 0.015) })
  for (pause, move, twang) in turns {
    desk.run(7 * Int(pause))
    desk.press(:order(move.as_order(desk.strip.arranged())))
    if twang is some(pulled) { desk.twang(bend: pulled) }
  }

  desk.run(1000)
  desk.press(:stop)
  made = desk.only_take()
  expect made.slaps == desk.strip.total_contacts

  // The other desk is in the middle of a twang and a slide of its own.
  var other = Desk { strip: twanged(other_setup) }
  other.press(:order(:arrange(other_setup.slid_to(100.0))))
  other.run(500)
  (other.now, other.blows) = (0, [])
  before = other.strip.total_contacts
  other.press(:play(made.tape))
  other.run(desk.now)
  expect other.blows == desk.blows and other.strip.total_contacts - before == made.slaps
  expect other.deck.mode == :idle and other.strip.state == :still
  expect (other.strip.contacts, other.strip.clinks) == (desk.strip.contacts, desk.strip.clinks)
}

test "a tape has only the part of the setup that changed, and no order that changed nothing" {
  var desk = recording()
  putty = Putty { place: 20.0, grams: 10.0 }
  slid = Setup { overhang: 99.1 }
  for setup in [slid, slid, Setup { ..slid, putty }, Setup { ..slid, putty, hold: 5.0 }] {
    desk.press(:order(:arrange(setup)))
  }

  desk.press(:stop)
  expect desk.only_take().tape.cues.map(cue => cue.move)
    == [:slide(99.1), :putty(putty), :hold(5.0)]
}

// A twang, and a pull from 0.1 s that's let go at 0.2 s.
const two_twangs = Tape {
  setup: Setup {},
  first_pull: firm_pull,
  cues: [
    Cue { tick: 4800, move: :order(:pull(full_pull)) },
    Cue { tick: 9600, move: :order(:release) },
  ],
  ticks: second,
}

test "an order from the player ends a take, and a strip that's buzzing goes on" {
  (ticks, slaps) = each((2400, 148), (7200, 4))
  var desk = Desk {}
  desk.press(:play(two_twangs))
  desk.run(ticks)
  desk.press(:order(:arrange(Setup {})))
  expect desk.deck.mode == :idle
  desk.run(5 * second)
  expect desk.strip.state == :still and desk.strip.twangs == 1 and desk.strip.contacts == slaps
}

test "playing a take ends a recording, and isn't part of it" {
  var desk = recording()
  desk.run(2400)
  desk.press(:play(two_twangs))
  desk.run(second)
  made = desk.only_take()
  expect made.slaps == 2 and made.tape.ticks == 2400 and made.tape.cues == []
}
