// A strip and its voice. This is all that runs on the browser's audio thread.
import ./motion { Motion, Order }
import ./voice { Voice }

pub type Instrument {
  pub readonly motion: Motion,
  // Whether it has been asked for samples since it last handed the strip back.
  pub readonly is_awake: Bool = false,
  voice: Voice = Voice(),
}

pub fn Instrument.new(motion: Motion) -> Instrument { Instrument { motion } }

pub fn Instrument.obey(edit self, orders: [Order]) {
  claim Voice.slap never called and Voice.clink never called
  claim every order in orders { Motion.obey(order: order) called }
  claim Motion.obey.calls.size == orders.size
  claim @motion.total_contacts == old @motion.total_contacts

  for order in orders { @motion.obey(order) }
}

// Stops playing the strip, and returns it as it was. Whatever is ringing dies away.
pub fn Instrument.hand_back(edit self) -> Motion {
  claim identical(result, old @motion) and @motion.state == :still

  latest = copy @motion
  @motion.obey(:hush)
  @is_awake = false
  latest
}

// Plays on from where a strip has got to in silence.
pub fn Instrument.take_up(edit self, motion: Motion) {
  claim identical(@motion, motion)

  @motion = motion
  @voice.restart_hum()
}

pub fn Instrument.fill(edit self, edit block: [F32]) {
  // As many slaps are sounded as contacts are counted, and the same goes for the coin's clinks.
  claim Voice.slap.calls.size == @motion.contacts - old @motion.contacts
  claim Voice.slap.calls.size == @motion.total_contacts - old @motion.total_contacts
  claim Voice.clink.calls.size == @motion.clinks - old @motion.clinks

  // Each is sounded in the very tick that it happened in, just as it happened.
  claim before Voice.slap(_, _, contact) {
    last Motion.step returned impacts and impacts.contact == some(contact)
  }

  claim before Voice.clink(_, hardness) {
    last Motion.step returned impacts and impacts.clink == some(hardness)
  }

  claim Motion.step.calls.size == block.size and Voice.next_sample.calls.size == block.size

  // Nothing that goes to the speakers is beyond full volume.
  claim every sample in block { -1.0 <= sample <= 1.0 }

  @is_awake = true
  for edit sample in block {
    impacts = @motion.step()
    if impacts.contact is some(contact) { @voice.slap(@motion.setup, contact) }
    if impacts.clink is some(hardness) { @voice.clink(hardness) }
    sample = F32(@voice.next_sample(@motion))
  }
}
