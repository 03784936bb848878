// A finished recording, with its name and its count of slaps.
import ./deck { Deck }
import ./motion { Motion }
import ./tape { Elapsed, Tape }

pub const longest_name = 40

pub type Name = Text where 1 <= it.char_count() <= longest_name

// It's drawn at random, and stays with a take wherever that's sent and whatever it's called.
pub const id_count = 1 << 52
pub type Id = Int where 0 <= it < id_count

pub data Take { id: Id, name: Name, tape: Tape, slaps: Int }

// Plays the tape on a strip of its own, to count its slaps. Whatever comes after the end of its
// last twang is cut off.
pub fn Take.new(id: Id, name: Name, tape: Tape) -> Take {
  var strip = Motion(tape.setup), deck = Deck()
  deck.obey(:play(tape), edit strip)
  var end: Elapsed = 0
  while deck.mode == :playing {
    (was_swinging, twangs) = (strip.state == :swinging, strip.twangs)
    _ = strip.step()
    deck.advance(edit strip)
    if was_swinging or strip.twangs != twangs { end = deck.elapsed }
  }

  cues = tape.cues.filter(cue => cue.tick <= end)
  Take { id, name, tape: Tape { ..tape, cues, ticks: end }, slaps: strip.total_contacts }
}
