// Recording a take, and the shelf that it goes on.
import icons { Icon }
import widgets/dialog
import ../rules/motion { ticks_a_second }
import ../rules/shelving { capacity }
import ../rules/take { Take, longest_name, name_from }
import ../rules/tape { longest_take }
import ../state/desk
import ../state/recorder
import ../state/shelf { Outcome }

const storage_warning = "This browser won't store the latest changes to the shelf. "
  + "Its takes can still be played and sent until this page closes."

fn seconds(ticks: Int) -> Text { "{(F64(ticks) / F64(ticks_a_second)).to_fixed(1)} s" }

pub view Recorder() {
  live is_on = desk.mode is :waiting | :recording

  <section class="recorder" class.on={@is_on} aria-label="Recording">
    <button on.click={if @is_on { recorder.stop() } else { recorder.record() }}>
      <Icon name={if @is_on { icons.square } else { icons.circle }}/>
      if @is_on { "Stop" } else { "Record" }
    </button>
    if @is_on {
      <p role="timer">"{seconds(desk.elapsed)} of {longest_take / ticks_a_second}"</p>
    }
    <p role="status">
      match desk.mode {
        :waiting => "Waiting for a twang"
        :recording => "Recording"
        else => if recorder.outcome is some(outcome) { {describe(outcome)} }
      }
    </p>
  </section>
}

// It says nothing once it's no longer true.
fn describe(outcome: Outcome) -> Text {
  match outcome {
    :blank => "There was no twang, so nothing was kept."
    :no_room if shelf.room > 0 => ""
    :no_room => "The shelf is full, since it holds {capacity} takes. Delete one to make room."
    :shelved(id) => {
      kept = shelf.find(id) else return ""
      if shelf.has_failed { storage_warning } else { "“{kept.name}” is on the shelf below." }
    }
  }
}

pub view Shelf() {
  <section class="shelf" aria-label="The shelf" tabindex="-1">
    <h2>"The shelf"</h2>
    if shelf.has_failed { <p class="alert warning">{storage_warning}</p> }
    if not shelf.takes.is_empty() {
      <ul>
        for kept in shelf.takes key kept.id {
          <Shelved item={kept}/>
        }
      </ul>
    } else if not shelf.is_loading {
      <p class="muted">"No takes yet. Press Record, twang the strip, and press Stop."</p>
    }
  </section>
}

view Shelved(item: Take) {
  var is_renaming = false

  <li class="card" aria-label={item.name}>
    <Summary item={item}/>
    <div class="buttons">
      <PlayButton item={item}/>
      <button class="ghost" on.click={@is_renaming = true}>"Rename"</button>
      <button class="ghost" on.click={shelf.ask_to_delete(item)}>"Delete"</button>
    </div>
    if @is_renaming { <Rename item={item} on.close={@is_renaming = false}/> }
  </li>
}

view Rename(item: Take, on.close) {
  var typed: Text = item.name
  live name = name_from(@typed)

  fn save() {
    shelf.rename(item.id, @name else return)
    on.close()
  }

  <dialog.Dialog aria-label="Rename the take" on.close={on.close()}>
    <form on.submit={save()}>
      <label>
        "Name"
        <input aria-label="Name" autocomplete="off" aria-invalid={@name is none} value={edit @typed}/>
        <small class.danger={@name is none}>"A name has 1 to {longest_name} characters."</small>
      </label>
      <footer>
        <button type="button" on.click={on.close()}>"Cancel"</button>
        <button class="primary" disabled={@name is none}>"Save"</button>
      </footer>
    </form>
  </dialog.Dialog>
}

view PlayButton(item: Take) {
  live is_playing = recorder.playing == item.id

  <button class="play" on.click={if @is_playing { recorder.stop() } else { recorder.play(item) }}>
    <Icon name={if @is_playing { icons.square } else { icons.play }}/>
    if @is_playing { "Stop" } else { "Play take" }
  </button>
  if @is_playing {
    <progress aria-label="How far it has got" max={item.tape.ticks} value={desk.elapsed}></progress>
  }
}

view Summary(item: Take) {
  <div class="summary">
    <h3 dir="auto">{item.name}</h3>
    <p class="facts">
      if recorder.playing == item.id { "{seconds(desk.elapsed)} of " }
      <span>{seconds(item.tape.ticks)}</span>" · "<span>{item.slaps.with_noun("slap", "slaps")}</span>
    </p>
  </div>
}
