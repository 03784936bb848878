// A strip and its voice. This is all that runs on the browser's audio thread.
import ./motion { Motion, Order }
import ./voice { Voice }

pub type Instrument { pub readonly motion: Motion, voice: Voice = Voice() }

pub fn Instrument.new(motion: Motion) -> Instrument { Instrument { motion } }

pub fn Instrument.obey(edit self, orders: [Order]) {
  claim Voice.slap never called

  for order in orders { @motion.obey(order) }
}

pub fn Instrument.fill(edit self, edit block: [F32]) {
  // As many slaps are sounded as contacts are counted. It holds for a block of one sample too, so
  // each slap begins at the very tick of its contact.
  claim Voice.slap.calls.size == @motion.contacts - old @motion.contacts

  for edit sample in block {
    impacts = @motion.step()
    if impacts.contact is some(contact) { @voice.slap(@motion.setup, contact) }
    if impacts.clink is some(hardness) { @voice.clink(hardness) }
    sample = F32(@voice.next_sample(@motion))
  }
}
