// The buttons of the tape deck.
import ./desk
import ./performer
import ./shelf { Outcome }
import ../rules/deck { Recording }
import ../rules/take { Id, Take }
import ../rules/tape { longest_take }

// What came of the latest recording.
pub var outcome: Outcome? = none

var last_played: Id? = none
pub live playing = if desk.mode == :playing { @last_played } else { none }

pub action record() {
  skip if running

  await until not shelf.is_loading

  // A recording that has only just been stopped is still on its way to the shelf.
  if shelf.room <= (if desk.deck.mode == :recording { 1 } else { 0 }) {
    @outcome = :no_room
    return
  }

  @outcome = none
  performer.stop()
  desk.record()
}

pub fn play(item: Take) {
  performer.stop()
  @last_played = item.id
  desk.play(item.tape)
}

pub fn stop() {
  performer.stop()
  desk.stop()
}

pub fn finish(recording: Recording) {
  match recording {
    :blank => @outcome = :blank
    :made(tape) => {
      if tape.ticks == longest_take { performer.stop() }
      @outcome = shelf.add_recording(tape)
    }
  }
}

// A take that has been deleted, in any tab, has no Stop left.
task stop_with_its_row {
  run while @playing is some(id) and shelf.find(id) is none

  desk.stop()
}
