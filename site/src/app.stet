import icons { Icon }
import widgets/dialog
import widgets/toasts
import ./rules/instrument { Instrument }
import ./rules/resonator { Resonator }
import ./rules/tricks { Trick }
import ./rules/voice { Voice }
import ./state/handover  // Its task keeps the strip moving.
import ./state/keyboard
import ./state/orders
import ./state/performer
import ./state/shelf
import ./state/speaker
import ./views/controls { Controls }
import ./views/drawing { scene_height, scene_width }
import ./views/readouts { Readouts }
import ./views/scene { Scene }
import ./views/slow_motion { SlowMotion }
import ./views/takes { Recorder, Sent, Shelf }

// Nothing on the page can sound a slap or a clink except the code that counts them, and nothing but
// a slap or a clink can set anything ringing.
claim never uses Voice.slap except [Instrument.fill]
claim never uses Voice.clink except [Instrument.fill]
claim never uses Resonator.strike except [Voice.slap, Voice.clink]

// A take is only deleted once the player has said yes.
claim before shelf.delete(_) { dialog.confirm returned true }

view Page() {
  <main
    on.pointerdown={speaker.pointer_down(event)}
    on.pointerup={speaker.pointer_up()}
    on.click={speaker.wake()}
    on.keydown={
      speaker.wake()
      keyboard.key_down(event)
    }
    on.keyup={keyboard.key_up(event)}
  >
    <header>
      <hgroup>
        <h1>"Twanging Things Off a Desk"</h1>
        <p>"Twang it, then slide it in while it's still buzzing."</p>
      </hgroup>
      <SoundSwitch/>
      <Sent/>
    </header>
    <section
      class="board"
      aria-label="The desk"
      style.--scene-width={scene_width}
      style.--scene-height={scene_height}
    >
      <Scene/>
      <Readouts/>
      <button class="twang" on.click={orders.twang()}>"Twang"</button>
    </section>
    <Recorder/>
    <Tricks/>
    <SlowMotion/>
    <Controls/>
    <Shelf/>
    <dialog.ConfirmDialog/>
    <toasts.ToastList/>
  </main>
}

view Tricks() {
  <section class="tricks" aria-label="Tricks">
    <h2>"Show me"</h2>
    for trick in Trick.all {
      <button aria-pressed={performer.playing == trick} on.click={performer.start_or_stop(trick)}>
        <Icon name={if performer.playing == trick { icons.square } else { icons.play }}/>
        {trick.label}
      </button>
    }
    <p class="keys">
      <kbd>"T"</kbd>" twang "<kbd>"←"</kbd><kbd>"→"</kbd>" slide "
      <kbd>"1–9"</kbd>" soft to hard "<kbd>"Shift"</kbd>" from above "
      <kbd>"0"</kbd>" catch"
    </p>
  </section>
}

view SoundSwitch() {
  if speaker.is_missing {
    <p role="status">"This browser won't make sound here, so you can only watch."</p>
  } else {
    <button on.click={speaker.switch()}>
      <Icon name={if speaker.is_wanted { icons.volume_2 } else { icons.volume_x }}/>
      if speaker.is_wanted { "Sound is on" } else { "Sound is off" }
    </button>
  }
}
