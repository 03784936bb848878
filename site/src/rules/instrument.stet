// A strip, its tape deck and its voice. This is all that runs on the browser's audio thread.
import ./deck { Command, Deck }
import ./motion { Motion }
import ./tape { Elapsed }
import ./voice { Voice }

pub type Instrument {
  pub readonly motion: Motion,
  // Whether it has been asked for samples since it last handed the strip back.
  pub readonly is_awake: Bool = false,
  voice: Voice = Voice(),
  deck: Deck = Deck(),
  cued: List<Motion> = [],
}

// What the page is told once a frame. A tape would be too much to send, so the page has a deck of
// its own. `cued` has the strip as it was after each of a take's orders since the last look.
pub data Look { strip: Motion, elapsed: Elapsed, cued: List<Motion> }

pub fn Instrument.new(motion: Motion) -> Instrument { Instrument { motion } }

pub fn Instrument.obey(edit self, commands: [Command]) {
  claim Voice.slap never called and Voice.clink never called
  claim every command in commands { Deck.obey(command: command) called }
  claim Deck.obey.calls.size == commands.size
  claim @motion.total_contacts == old @motion.total_contacts

  for command in commands { @deck.obey(command, edit @motion) }
}

pub fn Instrument.look(edit self) -> Look {
  claim identical(result.strip, @motion) and identical(@motion, old @motion)

  // The page's deck has made the same recordings.
  _ = @deck.collect()
  Look { strip: @motion, elapsed: @deck.elapsed, cued: replace(edit @cued, []) }
}

// Stops playing the strip, and returns it as it was. Whatever is ringing dies away.
pub fn Instrument.hand_back(edit self) -> Look {
  claim identical(result.strip, old @motion) and @motion.state == :still and @deck.mode == :idle

  latest = @look()
  @deck.obey(:stop, edit @motion)
  @is_awake = false
  latest
}

// Plays on from where a strip has got to in silence.
pub fn Instrument.take_up(edit self, motion: Motion, deck: Deck) {
  claim identical(@motion, motion) and identical(@deck, deck)

  (@motion, @deck) = (motion, deck)
  @voice.restart_hum()
}

pub fn Instrument.fill(edit self, edit block: [F32]) {
  // As many slaps are sounded as contacts are counted, and the same goes for the coin's clinks.
  // A take can start a twang's own counts again within a block, so `sound_tick` speaks for those.
  claim Voice.slap.calls.size == @motion.total_contacts - old @motion.total_contacts
  claim never uses Voice.slap except [Instrument.sound_tick]
  claim never uses Voice.clink except [Instrument.sound_tick]
  claim never uses Motion.step except [Instrument.sound_tick]
  claim if old @deck.mode != :playing {
    Voice.slap.calls.size == @motion.contacts - old @motion.contacts
      and Voice.clink.calls.size == @motion.clinks - old @motion.clinks
  }

  // Each is sounded in the very tick that it happened in, just as it happened.
  claim before Voice.slap(_, _, contact) {
    last Motion.step returned impacts and impacts.contact == some(contact)
  }

  claim before Voice.clink(_, hardness) {
    last Motion.step returned impacts and impacts.clink == some(hardness)
  }

  claim Motion.step.calls.size == block.size and Voice.next_sample.calls.size == block.size

  // Nothing that goes to the speakers is beyond full volume.
  claim every sample in block { -1.0 <= sample <= 1.0 }

  @is_awake = true
  for edit sample in block {
    invariant if old @deck.mode != :playing {
      @deck.mode != :playing
        and Voice.slap.calls.size == @motion.contacts - old @motion.contacts
        and Voice.clink.calls.size == @motion.clinks - old @motion.clinks
    }

    sample = @sound_tick()
    if @deck.advance(edit @motion) { @cued.push(@motion) }
  }
}

fn Instrument.sound_tick(edit self) -> F32 {
  claim Voice.slap.calls.size == @motion.contacts - old @motion.contacts
  claim Voice.clink.calls.size == @motion.clinks - old @motion.clinks

  impacts = @motion.step()
  if impacts.contact is some(contact) { @voice.slap(@motion.setup, contact) }
  if impacts.clink is some(hardness) { @voice.clink(hardness) }
  F32(@voice.next_sample(@motion))
}
