// Matches the blows that are in the wave with the ones that were counted, one for one.
//
// At a high pitch, each slap lands while the last is still ringing. But all of that ringing is in
// tones below 16 kHz, and only the start of a blow has anything higher. So with those tones notched
// out, each blow is a short click in silence. test/helpers/listening.mjs finds them in the same
// way.
import math { pi, tau }
import ./deck { Command, Deck }
import ./helpers { full_pull }
import ./instrument { Instrument }
import ./motion { Contact, Motion, Order }
import ./pitch { pitch }
import ./setup { Hold, Place, Putty, PuttyGrams, Setup, farthest_place, nearest_place_to }
import ./shape { Bend, Fraction }
import ./strips { Strip }
import ./tricks { Trick }
import ./voice { Voice }

const notches = 15

// How many samples a click goes on for after its blow. From 30 mm up, slaps are at least 32 apart.
// A squeak's clicks run together, so each slap is also left out in turn, to hear if it's missed.
const click_size = 2 * notches

// The ringing and the hum leave less than this, and the softest slaps mostly have ten times as
// much.
const faintest_click = 2e-6

// The samples that are part of a click.
fn clicking(samples: [F32]) -> List<Bool> {
  // The rounding of loud peaks is undone first, since that makes high tones too.
  var wave = samples.map(sample => F64(sample) / (1.0 - F64(sample).powi(2)).sqrt())
  for notch in 0..notches {
    // These are Chebyshev's nodes between the cosines of 0 and 16 kHz, which let the least through.
    cosine = 0.25 + 0.75 * (pi * (F64(notch) + 0.5) / F64(notches)).cos()
    var last = 0.0, before_last = 0.0
    for edit sample in wave {
      notched = (sample - 2.0 * cosine * last + before_last) / (2.0 + 2.0 * cosine)
      (before_last, last) = (last, sample)
      sample = notched
    }
  }

  wave.map(sample => sample.abs() > faintest_click)
}

// This knows nothing of when the blows were struck.
fn blows_heard(samples: [F32]) -> Int {
  var count = 0, next = 0
  for i, is_clicking in clicking(samples) {
    if is_clicking and i >= next { (count, next) = (count + 1, i + click_size + 1) }
  }

  count
}

// An instrument that's being recorded, beside a silent strip that gets the same orders. `slaps` and
// `clinks` are the samples at which that one's counts went up, and `voice` is struck at just those.
data Session {
  instrument: Instrument,
  strip: Motion,
  voice: Voice = Voice(),
  samples: List<F32> = [],
  slaps: List<Int> = [],
  clinks: List<Int> = [],
}

fn Session.new(setup: Setup) -> Session {
  Session { instrument: Instrument(Motion(setup)), strip: Motion(setup) }
}

fn Session.obey(edit self, orders: [Order]) {
  @instrument.obey(orders.map(order => Command.order(order)))
  for order in orders { @strip.obey(order) }
}

fn Session.run(edit self, ticks: Size) {
  var block = List.filled(ticks, F32(0.0))
  @instrument.fill(edit block)
  for i, sample in block {
    (contacts, clinks) = (@strip.contacts, @strip.clinks)
    impacts = @strip.step()
    if @strip.contacts > contacts { @slaps.push(@samples.size + i) }
    if @strip.clinks > clinks { @clinks.push(@samples.size + i) }
    if impacts.contact is some(contact) { @slap(contact) }
    if impacts.clink is some(hardness) { @voice.clink(hardness) }
    expect F32(@voice.next_sample(@strip)) == sample
  }

  @samples.append(block)
}

// Without this slap, the wave would differ at once.
fn Session.slap(edit self, contact: Contact) {
  var spared = copy @voice
  @voice.slap(@strip.setup, contact)
  var slapped = copy @voice, difference = 0.0
  for _ in 0..4 {
    difference += (slapped.next_sample(@strip) - spared.next_sample(@strip)).abs()
  }

  expect difference > 0.001
}

fn Session.run_to_rest(edit self) {
  while @strip.state == :swinging { @run(128) }
  @run(480)
}

// Each counted slap or clink clicks at its own moment, and nothing clicks at any other.
fn Session.expect_match(self) {
  expect @instrument.motion == @strip

  var heard = clicking(@samples)
  silent = (@slaps + @clinks).filter(at => not heard[at..=at + click_size].has(true))

  // Slaps that are three samples apart make a tone of 16 kHz, and the notches leave none of that.
  expect silent.filter(at => not @slaps.has(at - 3)) == []

  for at in @slaps + @clinks { heard[at..=at + click_size].fill(false) }
  first_uncounted = heard.find(true)
  expect first_uncounted is none
}

test "from the first slap to the faintest, each is heard once, up to 1,500 Hz" {
  set_time_limit(2m)
  setup = Setup { hold: each(4.0, 60.0), putty: each(none, Putty { place: 12.0, grams: 3.0 }) }
  var session = Session(setup.with_strip(each(Strip.all)).slid_to(each(30.0, 70.0)))
  session.obey([:pull(full_pull), :release])
  session.run_to_rest()
  session.expect_match()
  expect blows_heard(session.samples) == session.strip.contacts > 50
}

test "each slap is heard once from a strip that's slid right in, with the finger well back" {
  setup = Setup { strip: each(Strip.all), hold: each(45.0, 60.0) }
  var session = Session(setup.slid_to(each(5.0, 9.0, 17.0)))
  session.obey([:pull(full_pull), :release])
  session.run_to_rest()
  session.expect_match()
  expect blows_heard(session.samples) == session.strip.contacts > 50
}

test "from the first slap of a squeak to the faintest, each is in the wave once" {
  strip = each(Strip.plastic_ruler, Strip.wooden_ruler, Strip.hacksaw_blade)
  var session = Session(Setup { strip, overhang: each(5.0, 8.0), hold: each(4.0, 12.0) })
  session.obey([:pull(full_pull), :release])
  session.run_to_rest()
  session.expect_match()
  expect session.slaps.size > 500
}

// How much of one frequency is in a wave.
fn level(samples: [F32], hertz: F64) -> F64 {
  var x = 0.0, y = 0.0
  for i, sample in samples {
    faded = F64(sample) * (1.0 - (tau * F64(i) / F64(samples.size)).cos())
    x += faded * (tau * hertz * F64(i) / 48_000.0).cos()
    y += faded * (tau * hertz * F64(i) / 48_000.0).sin()
  }

  2.0 * x.hypot(y) / F64(samples.size)
}

test "a squeak sounds at its pitch, and no lower, for as high as anyone can hear" {
  strip = each(Strip.plastic_ruler, Strip.wooden_ruler, Strip.hacksaw_blade)
  (overhang, hold) = each((5.0, 24.0), (5.0, 7.0), (7.0, 4.0), (12.0, 4.0))
  setup = Setup { strip, overhang, hold }
  hertz = pitch(setup)
  var session = Session(setup)
  session.obey([:pull(full_pull), :release])
  session.run(1800)
  wave = session.samples[600..]
  loudness = level(wave, hertz)
  expect hertz < 20_000.0 and loudness > 0.005
  for percent in 10..=92 {
    expect level(wave, hertz * F64(percent) / 100.0) < loudness / 2.0
  }
}

test "each slap is heard once through every trick, on every strip" {
  set_time_limit(2m)
  (trick, setup) = (each(Trick.all), Setup { strip: each(Strip.all) })
  var session = Session(setup)
  var seconds = 0.0, twangs = 0
  while seconds <= trick.seconds {
    session.obey([:arrange(setup.slid_to(trick.overhang_at(seconds, setup)))])
    due = trick.twangs_by(seconds)
    if replace(edit twangs, due) < due { session.obey([:pull(Bend { amount: 0.9 }), :release]) }
    session.run(800)
    seconds += 1.0 / 60.0
  }

  session.run_to_rest()
  session.expect_match()
  expect blows_heard(session.samples) == session.slaps.size > 50
}

// What a generated player does. Unlike a tape's Move, it suits any strip, and can be a whole twang.
type Gesture =
  | twang(Bend)
  | order(Order)
  | slide(Fraction)
  | hold(Hold)
  | putty(Putty?)
  | coin(Place?)

fn orders_for(gesture: Gesture, setup: Setup) -> List<Order> {
  match gesture {
    :twang(bend) => [:pull(bend), :release]
    :order(order) => [order]
    :slide(share) => [:arrange(setup.slid_to(5.0 + 215.0 * share * share))]
    :hold(hold) => [:arrange(Setup { ..setup, hold })]
    :putty(putty) => [:arrange(Setup { ..setup, putty })]
    :coin(coin) => [:arrange(Setup { ..setup, coin })]
  }
}

// Twangs the strip, and then makes each gesture after its pause.
fn play(setup: Setup, bend: Bend, gestures: [(u8, Gesture)]) -> Session {
  var session = Session(setup)
  session.obey([:pull(bend), :release])
  for (pause, gesture) in gestures {
    session.run(300 + 7 * Int(pause))
    session.obey(orders_for(gesture, session.strip.setup))
  }

  session.run(1000)
  session.obey([:hush])
  session.run(480)
  session
}

test "whatever the player does, and whenever, no blow is silent and none goes uncounted" (
  setup: Setup,
  bend: Bend,
  gestures: [(u8, Gesture); 6],
) {
  play(setup, bend, gestures).expect_match()
}

test "no blow is silent or uncounted in a swoop that ends with its slaps three samples apart" {
  setup = Setup { strip: :wooden_ruler, overhang: 10.0, hold: 7.0 }
  session = play(setup, Bend { amount: 0.894 }, List.filled(6, (u8(0), Gesture.slide(0.0))))
  session.expect_match()
  expect session.slaps.count(at => session.slaps.has(at - 3)) > 100
}

test "a very faint slap is found under the ringing of loud ones" {
  putty = Putty { place: 60.0, grams: 28.0 }
  setup = Setup { strip: :hacksaw_blade, overhang: 33.775, hold: 35.39, putty, coin: 60.0 }
  play(setup, Bend { amount: 0.9736084501166533 }, [
    (4, :coin(36.76233469764054)),
    (4, :hold(5.0)),
    (5, :order(:release)),
    (1, :twang(Bend { amount: 0.022584352808096786 })),
  ]).expect_match()
}

test "a coin that lies still behind the finger adds nothing to the sound" {
  setup = Setup { strip: each(Strip.all), overhang: 60.0, hold: 20.0 }
  var bare = Session(setup), loaded = Session(Setup { ..setup, coin: 90.0 })
  bare.obey([:pull(full_pull), :release])
  loaded.obey([:pull(full_pull), :release])
  bare.run(9600)
  loaded.run(9600)
  expect loaded.slaps.size > 10 and loaded.samples == bare.samples
}

test "a coin that comes down behind the finger is heard to clink" {
  var session = Session(Setup { overhang: 60.0, coin: 12.0 })
  session.obey([:pull(full_pull), :release])
  while session.strip.coin.hop < 5.0 { session.run(8) }
  session.obey([:arrange(Setup { overhang: 60.0, coin: 100.0 })])
  session.run_to_rest()
  expect blows_heard(session.samples) == session.slaps.size + session.clinks.size
  expect session.clinks.size > 0
}

fn sound_alike(one: Setup, other: Setup, bend: Bend) -> Bool {
  pause = (u8(255), Gesture.order(:release))
  play(one, bend, [pause]).samples == play(other, bend, [pause]).samples
}

test "putty that's behind the finger doesn't muffle the sound" {
  setup = Setup { overhang: 60.0, hold: 20.0 }
  loaded = Setup { ..setup, putty: Putty { place: 120.0, grams: 30.0 } }
  expect sound_alike(loaded, setup, full_pull)
}

test "any load changes the sound if it's in front of the finger, and not at all if it's behind" (
  drawn: Setup,
  grams: PuttyGrams,
  share: Fraction,
) {
  // The finger has to be among the places where a load can go.
  bare = Setup { ..drawn, putty: none, coin: none }.slid_to(min(drawn.overhang, 119.0 - drawn.hold))
  behind = nearest_place_to(bare.reach() + share * (farthest_place - bare.reach()))
  in_front = nearest_place_to(share * (bare.reach() - 5.0))
  for place in [behind, in_front] {
    // A load goes no nearer than 12 mm to the tip, so the shortest reach has no room in front.
    if place != behind and bare.reach() < 13.0 { continue }
    for loaded in [Setup { ..bare, putty: Putty { place, grams } }, Setup { ..bare, coin: place }] {
      expect sound_alike(loaded, bare, full_pull) == (place == behind)
    }
  }
}

test "twanging a strip that's still buzzing doesn't thump like a slap" {
  var session = Session(Setup {})
  session.obey([:pull(full_pull), :release])

  // It's at the top of its first swing, and is snatched to the bottom.
  session.run(630)
  session.obey([:pull(full_pull), :release])
  session.run(200)
  jump = session.samples[678] - session.samples[630]
  expect session.slaps == [] and blows_heard(session.samples) == 0 and jump.abs() < 0.1
}

test "catching a fast strip, or twanging it again, is silent at any point of its cycle" {
  var session = Session(Setup { strip: :wooden_ruler, overhang: 30.0, hold: 4.0 })
  session.obey([:pull(full_pull), :release])
  session.run(1000 + each(0..33))
  session.obey([:pull(full_pull), each(Order.hush, Order.release)])
  session.run_to_rest()
  session.expect_match()
}

test "handing the strip to the page and back is silent, however short the break" {
  var session = Session(Setup {})
  session.obey([:pull(full_pull), :release])
  session.run(2000 + 150 * each(0..8))
  var silent = session.instrument.hand_back().strip
  expect silent == session.strip
  session.strip.obey(:hush)
  session.run(each(0, 128, 4800))
  for _ in 0..700 { _ = silent.step() }
  session.instrument.take_up(silent, Deck())
  session.voice.restart_hum()
  session.strip = silent
  session.run_to_rest()
  session.expect_match()
}
