// The buttons of the tape deck.
import ./desk
import ./orders
import ./performer
import ./sharing
import ./shelf
import ../rules/deck { Recording }
import ../rules/take { Id, Take }
import ../rules/tape { longest_take }

// What came of the latest press of Record. A blank recording never gets as far as the shelf.
pub type Outcome = blank | from_shelf(shelf.Outcome)

pub var outcome: Outcome? = none

// Where a take is listed. One that has been sent and kept is in both places.
pub type Row = shelved(Id) | sent(Id)

var last_played: Row? = none
pub live playing = if desk.mode == :playing { @last_played } else { none }

pub action record() {
  skip if running

  await until not shelf.is_loading

  // A recording that has only just been stopped is still on its way to the shelf.
  if shelf.room <= (if desk.deck.mode == :recording { 1 } else { 0 }) {
    @outcome = :from_shelf(:no_room)
    return
  }

  @outcome = none
  performer.stop()
  orders.record()
}

pub fn play(item: Take, row: Row) {
  performer.stop()
  @last_played = row
  orders.play(item.tape)
}

pub fn stop() {
  performer.stop()
  orders.stop()
}

pub fn finish(recording: Recording) {
  match recording {
    :blank => @outcome = :blank
    :made(tape) => {
      if tape.ticks == longest_take { performer.stop() }
      @outcome = :from_shelf(shelf.add_recording(tape))
    }
  }
}

fn is_listed(row: Row) -> Bool {
  match row {
    :shelved(id) => shelf.find(id) is not none
    :sent(id) => sharing.sent?.id == id
  }
}

// A take has no Stop left once it's been deleted, in any tab, or its link has left the address.
task stop_with_its_row {
  run while @playing is some(row) and not is_listed(row)

  orders.stop()
}
