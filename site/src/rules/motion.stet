// A strip's motion, one tick at a time. The same ticks make the sound, count the slaps and play
// back in slow motion, so those three can't disagree.
import math { pi, tau }
import ./coin { Coin, Shaking }
import ./pitch { Half, frequency, leverage, pitch }
import ./setup { Place, Setup }
import ./shape { Bend, Fraction, fraction, height }

// There's one tick for each sample of sound.
pub const ticks_a_second = 48_000
pub const tick = 1.0 / F64(ticks_a_second)

// A strip that lands with less swing than this stays down.
pub const least_swing = 0.015

// The share of the remaining distance that a sliding strip covers in a tick. The page only says
// where to go once a frame, and this smooths those steps into a swoop.
const glide = tick / 0.015

pub type State = still | held | swinging

// What a player can do.
pub type Order = arrange(Setup) | pull(Bend) | release | hush

// The strip meeting the desk. `ticks_ago` places that moment between two ticks.
pub data Contact { swing: Fraction, ticks_ago: Fraction }

// What happened in a tick. A clink is the coin landing on the strip, so it isn't a contact.
pub data Impacts { contact: Contact? = none, clink: Fraction? = none }

pub type Motion {
  pub readonly setup: Setup,
  pub readonly state: State = :still,
  pub readonly half: Half = :down,
  // How much of this half of the cycle has gone by.
  pub readonly progress: Fraction = 0.0,
  // The size of the swing, as a share of the largest.
  pub readonly swing: Fraction = 0.0,
  pub readonly coin: Coin = Coin(),
  // How many times the strip has been let go.
  pub readonly twangs: Int = 0,
  // These are counted from the latest of those.
  pub readonly ticks: Int = 0,
  pub readonly contacts: Int = 0,
  pub readonly clinks: Int = 0,
  // The contacts of every twang so far. It travels with the strip, so it misses nothing that
  // happens between two of the page's looks.
  pub readonly total_contacts: Int = 0,
  // The overhang that the strip is sliding toward.
  goal: F64,
}

pub fn Motion.new(setup: Setup) -> Motion { Motion { setup, goal: setup.overhang } }

// They differ at most in their counts.
pub spec fn are_alike(one: Motion, other: Motion) -> Bool {
  identical(one.setup, other.setup)
    and one.state == other.state
    and one.half == other.half
    and identical(one.progress, other.progress)
    and identical(one.swing, other.swing)
    and identical(one.coin, other.coin)
    and identical(one.goal, other.goal)
}

pub fn Motion.bend(self) -> Bend {
  claim result.half == @half

  Bend { half: @half, amount: fraction(@swing * (pi * @progress).sin()) }
}

// The setup that was last asked for, which a swinging strip may still be sliding toward.
pub fn Motion.arranged(self) -> Setup { @setup.slid_to(@goal) }

pub fn Motion.seconds(self) -> F64 { F64(@ticks) / F64(ticks_a_second) }

pub fn Motion.obey(edit self, order: Order) {
  // No order adds to the counts. A new twang only starts them again.
  claim @contacts == (if @twangs == old @twangs { old @contacts } else { 0 })
  claim @clinks == (if @twangs == old @twangs { old @clinks } else { 0 })
  claim if @twangs != old @twangs { order is :release and old @state == :held }

  // No order changes the total at all.
  claim @total_contacts == old @total_contacts

  // The strip is set up exactly as it's told. Only a swinging one takes time to slide there.
  claim if order is :arrange(wanted) {
    @goal == wanted.overhang
      and @setup == Setup { ..wanted, overhang: @setup.overhang }
      and @setup.overhang
        == (if @state == :swinging { old @setup.overhang } else { wanted.overhang })
  }

  // No other order moves a strip that has got there.
  claim if order is not :arrange(_) and old @setup.overhang == old @goal {
    @setup == old @setup and @goal == old @goal
  }

  match order {
    :arrange(setup) => @arrange(setup)
    :pull(bend) => @pull(bend)
    :release => @release()
    :hush => @stop()
  }
}

fn Motion.arrange(edit self, setup: Setup) {
  @goal = setup.overhang
  if setup.strip != @setup.strip { @stop() }
  if setup.coin is none { @coin = Coin() }
  @setup = if @state == :swinging { setup.slid_to(@setup.overhang) } else { setup }
}

// A strip that's held is at the far point of its swing.
fn Motion.pull(edit self, bend: Bend) {
  @stop()
  @state = :held
  @half = bend.half
  @progress = 0.5
  @swing = bend.amount
}

fn Motion.release(edit self) {
  if @state != :held { return }
  if @swing < least_swing {
    @stop()
    return
  }

  @state = :swinging
  @twangs += 1
  @ticks = 0
  @contacts = 0
  @clinks = 0
}

fn Motion.stop(edit self) {
  @state = :still
  @half = :down
  @progress = 0.0
  @swing = 0.0
  @coin = Coin()
  @setup = @setup.slid_to(@goal)
}

// The page and the audio thread have each played the same twang to an end of their own. The audio
// thread got to `heard`, and the page to a total of `counted`, so this adds any slaps that it
// missed. Once the player has twanged again, it isn't `is_latest`, though a take may have got to a
// twang with the same number.
pub fn Motion.count_missed(edit self, heard: Motion, counted: Int, is_latest: Bool) {
  // That twang is in the total once, with the greater of its two counts.
  claim @total_contacts - (old @total_contacts - counted) == max(counted, heard.total_contacts)

  // So the total never goes down, and no slap that was heard is left out of it.
  claim @total_contacts >= old @total_contacts
  claim if counted <= old @total_contacts { @total_contacts >= heard.total_contacts }

  // A later twang's own count is left alone, and so is everything else.
  spec is_same_twang = is_latest and old @twangs == heard.twangs
  claim @contacts - old @contacts
    == (if is_same_twang { @total_contacts - old @total_contacts } else { 0 })
  claim identical(self, Motion { ..old self, contacts: @contacts, total_contacts: @total_contacts })

  missed = max(heard.total_contacts - counted, 0)
  @total_contacts += missed
  if is_latest and @twangs == heard.twangs { @contacts += missed }
}

// Moves on by a tick.
pub fn Motion.step(edit self) -> Impacts {
  // A contact is the strip coming down after it has been lifted. Each one is counted once.
  // It's down at the end of that tick, unless a whole dip fits in one, which takes 24,000 Hz.
  claim if old @half == :up and @half == :down { result.contact is not none }
  claim if result.contact is not none {
    old @half == :up and (@half == :down or frequency(@setup, :down) > 23_999.0)
  }

  claim if old @half == :up and @state == :swinging {
    (result.contact is not none) == (old @progress + 2.0 * frequency(@setup, :up) * tick >= 1.0)
  }

  claim @contacts == old @contacts + (if result.contact is not none { 1 } else { 0 })
  claim @total_contacts - old @total_contacts == @contacts - old @contacts
  claim @twangs == old @twangs

  // A clink is the coin coming down on the strip from the air. Each of those is counted once too.
  claim if result.clink is not none {
    old @setup.coin is not none and old @coin.hop > 0.0 and @coin.hop == 0.0
  }

  claim @clinks == old @clinks + (if result.clink is not none { 1 } else { 0 })

  // Until it turns, a swinging strip moves on by one tick of its frequency, and never skips one.
  claim if old @state == :swinging and @half == old @half and result.contact is none {
    @progress == old @progress + 2.0 * frequency(@setup, @half) * tick
  }

  // Swinging changes nothing in the setup, apart from finishing a slide.
  claim @setup == Setup { ..old @setup, overhang: @setup.overhang } and identical(@goal, old @goal)
  claim if old @setup.overhang == @goal { @setup.overhang == @goal }

  if @state != :swinging { return Impacts {} }
  @ticks += 1
  @slide()
  place = @setup.coin else return Impacts { contact: @swing_on(@pace()) }
  height_before = @height_at(place)
  contact = @swing_on(@pace())
  Impacts { contact, clink: @shake_coin(place, height_before) }
}

// The strip as it will be after this share of its next tick, for showing a swing that's too quick
// for whole ticks to catch. The coin stays where it is.
pub fn Motion.partway(self, share: Fraction) -> Motion {
  var strip = copy self
  if @state == :swinging and share > 0.0 {
    strip.slide()
    _ = strip.swing_on(strip.pace() * share)
  }

  strip
}

// `passing` is the share of this half of the cycle that goes by, which is at most a tick's.
fn Motion.swing_on(edit self, passing: F64) -> Contact? {
  proved require passing >= 0.0

  // Until it turns, the strip moves on by just that much.
  claim if @half == old @half and result is none { @progress == old @progress + passing }

  // It turns just when this half of the cycle is over, so it never slaps while it's in the air.
  spec due = old @progress + passing
  claim (@half != old @half or result is not none) == (due >= 1.0)
  claim (result is not none) == (old @half == :up and due >= 1.0)

  // It lifts off again in the same tick just when the dip has run out too.
  claim if result is some(contact) and @state == :swinging {
    (@half == :up) == (contact.ticks_ago * (2.0 * frequency(@setup, :down) * tick) >= 1.0)
  }

  claim if result is not none and @half == :up { frequency(@setup, :down) > 23_999.0 }

  progress = @progress + passing
  if progress < 1.0 {
    @progress = fraction(progress)
    return none
  }

  ticks_ago = fraction((progress - 1.0) / @pace())
  @turn(ticks_ago)
  if @half == :up { return none }

  @contacts += 1
  @total_contacts += 1
  contact = Contact { swing: @swing, ticks_ago }
  if @swing < least_swing { @stop() } else { @finish_quick_dip(ticks_ago) }
  contact
}

// A strip that's slid right in can dip and lift off again within the tick that it landed in. The
// finger keeps the lifted half longer than a tick, so it can't land a second time.
fn Motion.finish_quick_dip(edit self, ticks_since_landing: Fraction) {
  proved require @half == :down
  claim if frequency(old @setup, :down) <= 23_999.0 { identical(self, old self) }

  pace = @pace()
  progress = ticks_since_landing * pace
  prove if frequency(@setup, :down) <= 23_999.0 { pace <= 0.99999 and progress < 1.0 }
  if progress >= 1.0 { @turn(fraction((progress - 1.0) / pace)) }
}

fn Motion.height_at(self, place: Place) -> F64 { height(@setup, @bend(), @setup.overhang - place) }

fn Motion.shake_coin(edit self, place: Place, height_before: F64) -> Fraction? {
  if @state != :swinging { return none }
  highest = height(@setup, Bend { half: :up, amount: @swing }, @setup.overhang - place)
  hardness = try @coin.step(Shaking {
    speed: (@height_at(place) - height_before) / tick,
    top_speed: tau * frequency(@setup, :up) * highest,
    hertz: pitch(@setup),
  })

  @clinks += 1
  fraction(hardness * @swing * leverage(place, @setup.reach()).pow(0.2))
}

fn Motion.slide(edit self) {
  claim @setup == Setup { ..old @setup, overhang: @setup.overhang }
  claim if old @setup.overhang == @goal { identical(self, old self) }

  distance = @goal - @setup.overhang
  if distance == 0.0 { return }
  @setup =
    @setup.slid_to(if distance.abs() < 1e-4 { @goal } else { @setup.overhang + distance * glide })
}

// The share of this half of the cycle that passes in a tick.
fn Motion.pace(self) -> F64 { 2.0 * frequency(@setup, @half) * tick }

// Begins the other half of the cycle. The strip is flat at this moment, so its swing can shrink
// without a jump in its shape.
fn Motion.turn(edit self, ticks_ago: Fraction) {
  // A lift never ends in the tick that it began in, so no landing is passed over.
  claim if @half == :up { @progress == ticks_ago * @pace() and @progress < 1.0 }

  seconds = 0.5 / frequency(@setup, @half)
  loss = fading(@setup) * seconds + (if @half == :up { slap_loss(@setup) } else { 0.0 })
  @swing = fraction(@swing * (-loss).exp())
  @half = if @half == :up { :down } else { :up }
  @progress = fraction(ticks_ago * @pace())
}

// A load deadens a strip, and more so where it's shaken more.
fn fading(setup: Setup) -> F64 {
  var rate = setup.strip.material.fading
  if setup.putty is some(putty) {
    rate += 0.03 * putty.grams * leverage(putty.place, setup.reach())
  }

  if setup.coin is some(place) { rate += 0.6 * leverage(place, setup.reach()) }
  rate
}

// The more of the strip that lands on the desk, the more each slap takes out of it.
fn slap_loss(setup: Setup) -> F64 { 0.0015 + 0.008 * setup.hold / setup.reach() }
