// A take as text, for the part of an address that follows the #. No server is sent that part, so
// none can refuse it for its length.
import bytes { Bytes }
import codec
import crc
import ./motion { least_swing }
import ./take { Id, Name, Take, name_from }
import ./tape { Tape }

const prefix = "take="

// That's over 3,000 a second. Many more would bring the slow motion to a halt.
const most_moves = 100_000

// It has no count of slaps, so it can't list one that it doesn't play.
data Parcel is Bytes { id: Id, name: Name, tape: Tape }

pub fn write(item: Take) -> Text {
  seal(bytes.encode(Parcel { id: item.id, name: item.name, tape: item.tape }))
}

// This is none if the text is damaged, or asks for what no player could do.
pub fn read(text: Str) -> Take? {
  parcel = try bytes.try_decode<Parcel>(try unseal(text))
  if not could_be_typed(parcel.name) or not could_be_played(parcel.tape) { return none }
  Take(parcel.id, parcel.name, parcel.tape)
}

// Nothing is lost or rounded on the way, however long the tape is.
pub proof fn reads_back(item: Take) {
  claim if could_be_typed(item.name) and could_be_played(item.tape) {
    identical(read(write(item)), some(Take(item.id, item.name, item.tape)))
  }
}

// Without a checksum, a changed character would often be just another length or another moment.
fn seal(take contents: List<u8>) -> Text {
  contents.put_be32(crc.crc32(0, contents))
  prefix + codec.base64_url(contents)
}

fn unseal(text: Str) -> List<u8>? {
  var contents = try codec.from_base64_exact(try text.strip_prefix(prefix), codec.base64_url_safe)
  size = contents.size - 4
  if size < 0 or contents.be32(size) != crc.crc32(0, contents[..size]) { return none }
  contents.truncate(size)
  contents
}

fn could_be_typed(name: Name) -> Bool {
  name_from(name) == name and not name.has('\n') and not name.has('\r')
}

// The types have already kept every time, setup and bend in its range.
fn could_be_played(tape: Tape) -> Bool {
  if tape.first_pull.amount < least_swing or tape.cues.size > most_moves { return false }
  var strip = tape.setup.strip, now = 0
  for cue in tape.cues {
    if not (now <= cue.tick <= tape.ticks) { return false }
    now = cue.tick
    match cue.move {
      :slide(overhang) => if not (strip.shortest() <= overhang <= strip.longest()) { return false }
      :order(:arrange(setup)) => strip = setup.strip
      else => {}
    }
  }

  true
}
