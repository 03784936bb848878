// The browser's sound, and whether the player wants it.
import browser
import storage
import ./touch { is_finger }
import ../rules/motion { ticks_a_second }

live choice = storage.slot("sound", true, shows_notice: false)
pub live is_wanted = @choice.value

pub var is_missing = false
var audio: AudioContext? = none

// A browser allows sound as soon as a mouse is pressed, but not until a finger has lifted.
var is_allowed = false
pub live waits_for_lift = @is_wanted and not @is_missing and not @is_allowed

pub fn pointer_down(event: PointerEvent) {
  if not is_finger(event) { @is_allowed = true }
  wake()
}

pub fn pointer_up() {
  @is_allowed = true
  wake()
}

pub fn switch() { @choice.set(not @is_wanted) }

// The context is made early, so that the first twang doesn't have to wait for it.
pub fn open() -> AudioContext? {
  if @audio is none and window.supports("AudioContext") {
    @audio = AudioContext(sample_rate: ticks_a_second) catch _ { return none }
  }

  @audio
}

// Whether the player wants sound, and the browser says that it's playing.
pub fn is_on() -> Bool {
  @is_wanted and @audio is some(context) and context.state == :running
}

pub fn give_up() { @is_missing = true }

// A browser keeps a page silent until it's been clicked or typed in, so each of those calls this.
pub action wake() {
  restart if running

  context = @audio else return
  if not @is_wanted or context.state == :running { return }

  // A browser that still isn't ready to allow sound never answers.
  await race(() => await context.resume(), () => await sleep(500ms)) catch _ {}
}
