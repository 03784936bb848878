// Routines that the page can play by itself. They only slide and twang, as a player would.
import math { tau }
import ./pitch { pitch }
import ./setup { Setup }

pub table Trick | label: Str       | seconds: F64 {
  swoop         | "The swoop"      | 1.6
  dive          | "The dive"       | 1.4
  wobble        | "The wobble"     | 2.4
  tune          | "A bit of Grieg" | 7.0
}

// "In the Hall of the Mountain King", as the beat on which each note starts, and its semitones
// above the first.
const tune = [
  (0, 0), (1, 2), (2, 3), (3, 5), (4, 7), (5, 3), (6, 7),
  (8, 6), (9, 2), (10, 6), (12, 5), (13, 1), (14, 5),
  (16, 0), (17, 2), (18, 3), (19, 5), (20, 7), (21, 3), (22, 7), (23, 12),
  (24, 10), (25, 7), (26, 3), (27, 7), (28, 10),
]

const beat_seconds = 0.23
const usual_keynote = 98.0

// How many twangs are due by this time.
pub fn Trick.twangs_by(self, seconds: F64) -> Int {
  if self == :tune {
    tune.count(((beat, _)) => F64(beat) * beat_seconds <= seconds)
  } else {
    1
  }
}

pub fn Trick.overhang_at(self, seconds: F64, setup: Setup) -> F64 {
  match self {
    :swoop => pulled_in(setup, (seconds - 0.25) / 1.2)
    :dive => pulled_in(setup, 0.85 - seconds / 1.5)
    :wobble => pulled_in(setup, 0.45 + 0.13 * min(seconds / 0.5, 1.0) * (tau * 4.0 * seconds).sin())
    :tune => overhang_for(setup, note_hertz(setup, max(@twangs_by(seconds), 1) - 1))
  }
}

// A trick leaves the last of the slide, where the buzz turns to a squeak, for the player to find.
fn shortest_used(setup: Setup) -> F64 { max(30.0, setup.strip.shortest()) }

// From a long overhang at 0 to a short one at 1, in steps that sound even.
fn pulled_in(setup: Setup, share: F64) -> F64 {
  long = 135.0
  long * ((shortest_used(setup) + 5.0) / long).pow(share.clamp(0.0, 1.0))
}

// The tune spans an octave, so it's played lower if the strip is too heavy to reach the top.
fn note_hertz(setup: Setup, index: Int) -> F64 {
  highest = pitch(setup.slid_to(shortest_used(setup)))
  min(usual_keynote, highest / 2.0) * (F64(tune[index].1) / 12.0).exp2()
}

// Finds the length for a pitch by trial and error, as anyone playing a ruler has to.
fn overhang_for(setup: Setup, hertz: F64) -> F64 {
  var short = shortest_used(setup), long = setup.strip.longest()
  for _ in 0..24 {
    middle = (short + long) / 2.0
    if pitch(setup.slid_to(middle)) > hertz { short = middle } else { long = middle }
  }

  short
}

test "the tune is in tune, whatever is twanged and whatever is on it" (setup: Setup) {
  keynote = pitch(setup.slid_to(Trick.tune.overhang_at(0.0, setup)))
  for (beat, semitones) in tune {
    overhang = Trick.tune.overhang_at((F64(beat) + 0.5) * beat_seconds, setup)
    expect (12.0 * (pitch(setup.slid_to(overhang)) / keynote).log2()).is_near(F64(semitones), 0.01)
  }
}

test "no trick slides a strip in past 30 mm, wherever it starts" (setup: Setup, moment: u8) {
  for trick in Trick.all {
    expect trick.overhang_at(trick.seconds * F64(moment) / 255.0, setup) >= 30.0
  }
}
