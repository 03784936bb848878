// Recording a take, the shelf that it goes on, and a take that has been sent.
import icons { Icon }
import widgets/dialog
import ../rules/motion { ticks_a_second }
import ../rules/shelving { capacity }
import ../rules/take { Take, longest_name, name_from }
import ../rules/tape { longest_take }
import ../state/desk
import ../state/recorder { Row }
import ../state/sharing
import ../state/shelf { Outcome }

const storage_warning = "This browser won't store the latest changes to the shelf. "
  + "Its takes can still be played and sent until this page closes."

fn seconds(ticks: Int) -> Text { "{(F64(ticks) / F64(ticks_a_second)).to_fixed(1)} s" }

pub view Recorder() {
  live is_on = desk.mode is :waiting | :recording

  <section class="recorder" class.on={@is_on} aria-label="Recording">
    <button on.click={if @is_on { recorder.stop() } else { recorder.record() }}>
      <Icon name={if @is_on { icons.square } else { icons.circle }}/>
      if @is_on { "Stop" } else { "Record" }
    </button>
    if @is_on {
      <p role="timer">"{seconds(desk.elapsed)} of {longest_take / ticks_a_second}"</p>
    }
    <p role="status">
      match desk.mode {
        :waiting => "Waiting for a twang"
        :recording => "Recording"
        else => match recorder.outcome {
          some(:blank) => "There was no twang, so nothing was kept."
          some(:from_shelf(outcome)) => "{describe(outcome)}"
          none => {}
        }
      }
    </p>
  </section>
}

// It says nothing once it's no longer true.
fn describe(outcome: Outcome) -> Text {
  match outcome {
    :no_room if shelf.room > 0 => ""
    :no_room => "The shelf is full, since it holds {capacity} takes. Delete one to make room."
    :shelved(_) | :already_shelved(_) if shelf.has_failed => storage_warning
    :shelved(id) => "“{shelf.find(id)?.name else return ""}” is on the shelf below."
    :already_shelved(id) => "It's already on the shelf, as “{shelf.find(id)?.name else return ""}”."
  }
}

pub view Sent() {
  if sharing.sent is some(item) {
    <section id="sent" class="sent card" aria-label="Sent to you">
      <h2>"Sent to you"</h2>
      <Summary item={item} row={:sent(item.id)}/>
      <div class="buttons">
        <PlayButton item={item} row={:sent(item.id)}/>
        <button on.click={sharing.keep(item)}>"Keep"</button>
      </div>
      <p role="status">
        if sharing.outcome is some(outcome) { {describe(outcome)} }
      </p>
    </section>
  } else if sharing.is_damaged {
    <p id="sent" class="sent alert warning" role="alert">
      "This link is damaged, so its take can't be played. Ask for it to be sent again."
    </p>
  }
}

pub view Shelf() {
  <section class="shelf" aria-label="The shelf" tabindex="-1">
    <h2>"The shelf"</h2>
    if shelf.has_failed { <p class="alert warning">{storage_warning}</p> }
    if shelf.is_unread {
      <p class="alert warning">
        "This page couldn't read the shelf, so takes may be missing. Reloading may bring them back."
      </p>
    }
    if not shelf.takes.is_empty() {
      <ul>
        for kept in shelf.takes key kept.id {
          <Shelved item={kept}/>
        }
      </ul>
    } else if not shelf.is_loading and not shelf.is_unread {
      <p class="muted">"No takes yet. Press Record, twang the strip, and press Stop."</p>
    }
    if sharing.uncopied is some(address) { <Uncopied address={address}/> }
  </section>
}

view Uncopied(address: Str) {
  <dialog.Dialog aria-label="The link" on.close={sharing.hide_link()}>
    <form on.submit={sharing.hide_link()}>
      <label>
        "This browser wouldn't copy the link. Select all of it, and copy it by hand."
        <input aria-label="Link" readonly value={address}/>
      </label>
      <footer><button>"Close"</button></footer>
    </form>
  </dialog.Dialog>
}

view Shelved(item: Take) {
  var is_renaming = false

  <li class="card" aria-label={item.name}>
    <Summary item={item} row={:shelved(item.id)}/>
    <div class="buttons">
      <PlayButton item={item} row={:shelved(item.id)}/>
      <button on.click={sharing.copy_link(item)}>"Copy link"</button>
      <button class="ghost" on.click={@is_renaming = true}>"Rename"</button>
      <button class="ghost" on.click={shelf.ask_to_delete(item)}>"Delete"</button>
    </div>
    if @is_renaming { <Rename item={item} on.close={@is_renaming = false}/> }
  </li>
}

view Rename(item: Take, on.close) {
  var typed: Text = item.name
  live name = name_from(@typed)

  fn save() {
    shelf.rename(item.id, @name else return)
    on.close()
  }

  <dialog.Dialog aria-label="Rename the take" on.close={on.close()}>
    <form on.submit={save()}>
      <label>
        "Name"
        <input
          aria-label="Name"
          autocomplete="off"
          aria-invalid={@name is none}
          value={edit @typed}
        />
        <small class.danger={@name is none}>"A name has 1 to {longest_name} characters."</small>
      </label>
      <footer>
        <button type="button" on.click={on.close()}>"Cancel"</button>
        <button class="primary" disabled={@name is none}>"Save"</button>
      </footer>
    </form>
  </dialog.Dialog>
}

view PlayButton(item: Take, row: Row) {
  live is_playing = recorder.playing == row

  <button
    class="play"
    on.click={if @is_playing { recorder.stop() } else { recorder.play(item, row) }}
  >
    <Icon name={if @is_playing { icons.square } else { icons.play }}/>
    if @is_playing { "Stop" } else { "Play take" }
  </button>
  if @is_playing {
    <progress aria-label="How far it has got" max={item.tape.ticks} value={desk.elapsed}></progress>
  }
}

view Summary(item: Take, row: Row) {
  <div class="summary">
    <h3 dir="auto">{item.name}</h3>
    <p class="facts">
      if recorder.playing == row { "{seconds(desk.elapsed)} of " }
      <span>{seconds(item.tape.ticks)}</span>
      " · "
      <span>{item.slaps.with_noun("slap", "slaps")}</span>
    </p>
  </div>
}
