import icons { Icon }
import ./rules/instrument { Instrument }
import ./rules/voice { Voice }
import ./state/desk
import ./state/speaker
import ./views/controls { Controls }
import ./views/readouts { Readouts }
import ./views/scene { Scene }
import ./views/slow_motion { SlowMotion }

// Nothing on the page can sound a slap except the code that counts them.
claim never uses Voice.slap except [Instrument.fill]

view Page() {
  <main
    on.pointerdown={speaker.wake()}
    on.pointerup={speaker.wake()}
    on.click={speaker.wake()}
    on.keydown={speaker.wake()}
  >
    <header>
      <hgroup>
        <h1>"Twanging Things Off a Desk"</h1>
        <p>"Twang it, then slide it in while it's still buzzing."</p>
      </hgroup>
      <SoundSwitch/>
    </header>
    <section class="board" aria-label="The desk">
      <Scene/>
      <Readouts/>
      <button class="twang" on.click={desk.twang()}>"Twang"</button>
    </section>
    <SlowMotion/>
    <Controls/>
  </main>
}

view SoundSwitch() {
  if speaker.is_missing {
    <p role="status">"This browser won't make sound here, so you can only watch."</p>
  } else {
    <button on.click={speaker.switch()}>
      <Icon name={if speaker.is_wanted { icons.volume_2 } else { icons.volume_x }}/>
      if speaker.is_wanted { "Sound is on" } else { "Sound is off" }
    </button>
  }
}
