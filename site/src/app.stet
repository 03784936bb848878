import ./state/desk
import ./views/controls { Controls }
import ./views/readouts { Readouts }
import ./views/scene { Scene }

view Page() {
  <main>
    <header>
      <hgroup>
        <h1>"Twanging Things Off a Desk"</h1>
        <p>"Twang it, then slide it in while it's still buzzing."</p>
      </hgroup>
    </header>
    <section class="board" aria-label="The desk">
      <Scene/>
      <Readouts/>
      <button class="twang" on.click={desk.twang()}>"Twang"</button>
    </section>
    <Controls/>
  </main>
}
