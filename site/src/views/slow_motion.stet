// The slow-motion panel: a close-up, and a timeline of the twang under it.
import icons { Icon }
import ./close_up { CloseUp }
import ./drawing { polygon }
import ../rules/film { Film }
import ../rules/motion { Motion }
import ../rules/pitch { pitch }
import ../rules/shape { Point }
import ../state/camera
import ../state/desk
import ../state/keyboard

const chart_width = 400.0
const chart_height = 64.0

fn mode() -> Text {
  if desk.strip.state == :held { return "Ready to let go" }
  if camera.is_paused { return "Paused" }
  if camera.is_live { return "Live, skipping cycles to keep up" }
  "{if desk.strip.twangs == 0 { "A sample" } else { "Replay" }}, {camera.slowdown.to_fixed(0)}× slower"
}

pub view SlowMotion() {
  <section class="camera dark" aria-label="Slow motion">
    <header>
      <h2>"Slow motion"</h2>
      <p class="mode" class.live={camera.is_live}>{mode()}</p>
    </header>
    <CloseUp strip={camera.shown}/>
    <Timeline film={desk.film}/>
    <footer>
      <button
        class="icon"
        aria-label={if camera.is_paused { "Play" } else { "Pause" }}
        on.click={camera.pause_or_play()}
      >
        <Icon name={if camera.is_paused { icons.play } else { icons.pause }}/>
      </button>
      <button on.click={camera.show_next_slap()}>
        <Icon name={icons.step_forward}/>"Next slap"
      </button>
      <p class="position">{position(camera.shown)}</p>
    </footer>
  </section>
}

fn position(strip: Motion) -> Text {
  if strip.state == :held { return "" }
  time = "{(strip.seconds() * 1000.0).to_fixed(1)} ms"
  if strip.contacts == 0 { time } else { "Slap {strip.contacts.with_commas()} · {time}" }
}

view Timeline(film: Film) {
  live pitches = film.frames.map(frame => pitch(frame.setup))
  live lowest = @pitches.min() else 1.0
  live highest = @pitches.max() else 1.0
  live cursor = chart_x(film, camera.moment)

  <div class="timeline">
    <svg viewBox="0 0 {chart_width} {chart_height}" preserveAspectRatio="none" aria-hidden="true">
      <polygon class="swing" points={swing_area(film)}/>
      <polyline class="swoop" points={pitch_line(film, @lowest, @highest)}/>
      <line class="cursor" x1={@cursor} x2={@cursor} y1="0" y2={chart_height}/>
    </svg>
    <input
      type="range"
      aria-label="Moment of the twang"
      aria-valuetext={position(camera.shown)}
      min="0"
      max={film.ticks}
      value={camera.moment}
      on.input={camera.scrub_to(value)}
      on.keydown={keyboard.keep_arrows(event)}
    />
  </div>
  <p class="legend">
    <span class="swing-key">"size of swing"</span>
    <span class="swoop-key">"pitch, {span(@lowest, @highest)} Hz"</span>
  </p>
}

fn span(lowest: F64, highest: F64) -> Text {
  (low, high) = (lowest.to_fixed(0), highest.to_fixed(0))
  if low == high { low } else { "{low} to {high}" }
}

fn chart_x(film: Film, ticks: Int) -> F64 { chart_width * F64(ticks) / F64(max(film.ticks, 1)) }

fn swing_area(film: Film) -> Text {
  crest = film.frames.map(frame => Point {
    x: chart_x(film, frame.ticks),
    y: chart_height * (1.0 - frame.swing),
  })

  polygon(crest + [Point { x: chart_width, y: chart_height }, Point { x: 0.0, y: chart_height }])
}

// The scale is in octaves, and covers at least one, so that a tiny wobble looks tiny.
fn pitch_line(film: Film, lowest: F64, highest: F64) -> Text {
  middle = (lowest * highest).sqrt()
  octaves = max((highest / lowest).log2(), 1.0)
  line = film.frames.map(frame => Point {
    x: chart_x(film, frame.ticks),
    y: chart_height * (0.5 - 0.8 * (pitch(frame.setup) / middle).log2() / octaves),
  })

  // A twang goes on past its last frame, which for a squeak may be its only one.
  polygon(line + [Point { x: chart_width, y: line[line.size - 1].y }])
}
