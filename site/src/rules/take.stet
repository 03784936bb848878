// A finished recording, with its name and its count of slaps.
import unicode
import ./deck { Deck }
import ./motion { Motion }
import ./tape { Elapsed, Tape }

pub const longest_name = 40

pub type Name = Text where 1 <= it.char_count() <= longest_name

pub fn name_from(typed: Str) -> Name? { Name.of(unicode.trim(typed)) }

expect name_from(" \u{a0}Boing ") == "Boing" and name_from(" \u{a0}") is none
expect name_from("ë".repeat(40)) is not none and name_from("e".repeat(41)) is none

// It's drawn at random, and stays with a take wherever that's sent and whatever it's called.
pub const id_count = 1 << 52
pub type Id = Int where 0 <= it < id_count

pub data Take { id: Id, name: Name, tape: Tape, slaps: Int }

// Plays the tape on a strip of its own, to count its slaps. Whatever comes after the end of its
// last twang is cut off.
pub fn Take.new(id: Id, name: Name, tape: Tape) -> Take {
  var strip = Motion(tape.setup), deck = Deck()
  deck.obey(:play(tape), edit strip)
  var end: Elapsed = 0
  while deck.mode == :playing {
    (was_swinging, twangs) = (strip.state == :swinging, strip.twangs)
    _ = strip.step()
    deck.advance(edit strip)
    if was_swinging or strip.twangs != twangs { end = deck.elapsed }
  }

  cues = tape.cues.filter(cue => cue.tick <= end)
  Take { id, name, tape: Tape { ..tape, cues, ticks: end }, slaps: strip.total_contacts }
}
