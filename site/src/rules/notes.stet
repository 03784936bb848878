// Names a pitch for the player. Nothing here feeds back into the sound.

const names = ["C", "C♯", "D", "E♭", "E", "F", "F♯", "G", "A♭", "A", "B♭", "B"]
const lowest_heard_as_note = 20.0
const highest_heard = 20_000.0

// Notes are numbered as in MIDI, where 69 is the A at 440 Hz.
pub fn note_at(hertz: F64) -> F64 { 69.0 + 12.0 * (hertz / 440.0).log2() }

// The nearest note, and how far off it the pitch is, in hundredths of a semitone.
pub fn describe(hertz: F64) -> Text {
  if hertz < lowest_heard_as_note { return "too slow for a note" }
  if hertz > highest_heard { return "too high to hear" }
  note = note_at(hertz)
  nearest = note.round().to_int_clamped()
  cents = ((note - F64(nearest)) * 100.0).round().to_int_clamped(-50, 50)
  name = "{names[nearest % 12]}{nearest / 12 - 1}"
  if cents == 0 { return "{name}, spot on" }
  "{name}, {cents.abs()}¢ {if cents > 0 { "sharp" } else { "flat" }}"
}

expect describe(440.0) == "A4, spot on"
expect describe(100.0) == "G2, 35¢ sharp"
expect describe(64.0) == "C2, 38¢ flat"
expect describe(12.0) == "too slow for a note"
expect describe(14_080.0) == "A9, spot on"
expect describe(20_000.0) == "E♭10, 8¢ sharp"
expect describe(20_001.0) == "too high to hear"
