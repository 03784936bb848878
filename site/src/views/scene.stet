// The desk, in front of the classroom's blackboard.
import ./drawing { coordinates, polygon, project, scene_height, scene_left, scene_top, scene_width }
import ./load_art { CoinArt, PuttyArt, coin_lift, standing_on }
import ../state/loads { Load }
import ./room { Desk, Hand }
import ./strip_art { Blur, StripArt }
import ../rules/setup { Setup }
import ../rules/shape { Bend, Point, height }
import ../state/desk
import ../state/orders
import ../state/pointers { Part }
import ../state/touch { is_finger }

// Unseen zones take the presses. These say how far each reaches, in the scene's millimeters. Above
// and below are from the desk's top.
const shaft_above = 28.0
const shaft_below = 42.0
const near_above = 55.0
const near_below = 50.0
const near_past_tip = 30.0

// How far a finger can miss the strip and still pull it. That makes it 44 pixels thick on a phone.
const fingertip = 25.0

// A load's zone is a circle, whose middle is a little above its base.
const load_radius = 12.0
const load_middle = 4.0

fn point_of(event: PointerEvent) -> Point {
  scale = scene_width / event.width
  Point { x: scene_left + event.x * scale, y: scene_top + event.y * scale }
}

pub view Scene() {
  live setup = desk.strip.setup

  // A part notes that it was pressed, and then the event bubbles up to the scene, which knows
  // where. If parts overlap, the one that's drawn later gets the press.
  var pressed: Part? = none

  fn press(event: PointerEvent) {
    part = replace(edit @pressed, none) else return
    if event.button == 0 {
      pointers.press(event.id, part, point_of(event), is_finger(event))
    }
  }

  <svg
    class="scene"
    viewBox="{scene_left} {scene_top} {scene_width} {scene_height}"
    role="img"
    aria-label="{@setup.strip.label} over the edge of a desk"
    on.pointerdown={press(event)}
    on.pointermove={pointers.move(event.id, point_of(event))}
    on.pointerup={pointers.lift(event.id)}
    on.pointercancel={pointers.cancel(event.id)}
  >
    <Desk/>
    <Hint/>
    if desk.strip.state == :swinging { <Blur setup={@setup} swing={desk.strip.swing}/> }
    <StripArt setup={@setup} bend={desk.strip.bend()}/>
    <rect
      class="zone shaft"
      x={scene_left}
      y={-shaft_above}
      width={-scene_left}
      height={shaft_above + shaft_below}
      on.pointerdown={@pressed = :shaft}
    />
    <rect
      class="zone near-free-end"
      y={-near_above}
      width={@setup.overhang + near_past_tip}
      height={near_above + near_below}
      on.pointerdown={@pressed = :near_free_end}
    />
    <polygon
      class="zone free-end"
      points={free_end_zone(@setup, desk.strip.swing)}
      on.pointerdown={@pressed = :free_end}
    />
    for load in Load.all {
      <g
        class="load {load.name}"
        transform={placement(load)}
        on.pointerdown={@pressed = :load(load)}
      >
        <circle class="zone" cy={-load_middle} r={load_radius}/>
        match load {
          :putty => <PuttyArt grams={loads.lump.grams} is_from_above={true}/>
          :coin => <CoinArt is_from_above={true}/>
        }
      </g>
    }
    <g
      class="hand"
      transform="translate({coordinates(project(-@setup.hold, @setup.strip.thickness, 0.0))})"
      on.pointerdown={@pressed = :hand}
    >
      <Hand/>
    </g>
  </svg>
}

// The outline of everywhere that the free end swings, and a fingertip more.
fn free_end_zone(setup: Setup, swing: F64) -> Text {
  polygon(
    alongside(setup, Bend { half: :up, amount: swing }, -fingertip)
      + alongside(setup, Bend { half: :down, amount: swing }, fingertip).reversed()
  )
}

fn alongside(setup: Setup, bend: Bend, below: F64) -> List<Point> {
  List.filled_by(9, i => {
    x = (setup.overhang + fingertip) * F64(i) / 8.0
    Point { x, y: below - height(setup, bend, min(x, setup.overhang)) }
  })
}

// A load is on the strip, in the player's hand or waiting on the desk.
fn placement(load: Load) -> Text {
  strip = desk.strip
  if load == :putty and strip.setup.putty is some(putty) {
    return standing_on(strip, putty.place, 0.0)
  }

  if load == :coin and strip.setup.coin is some(place) {
    return standing_on(strip, place, coin_lift(strip, place))
  }

  home = Point { x: if load == :putty { -145.0 } else { -105.0 }, y: 27.0 }
  "translate({coordinates(pointers.carried_to(load) else home)})"
}

// The desk's farthest corner is at 37. A hint's words begin here and run to the right, so
// they're clear of it however wide the font is.
const hint_left = 40.0

// Chalk on the board shows the next thing to try, until the player has made the swoop.
view Hint() {
  if desk.strip.twangs == 0 {
    arrow = (desk.strip.setup.overhang - 4.0).clamp(hint_left + 5.0, 121.0)
    <g class="hint">
      <path d="M{arrow} 14q3 14 0 30m-5 -7l5 7l6 -6"/>
      <text x={hint_left} y="60">"pull down and let go"</text>
    </g>
  } else if not orders.has_swooped {
    <g class="hint">
      <path d="M130 58q-35 4 -70 0m7 -4l-7 4l7 6"/>
      <text x={hint_left} y="78">"drag it in while it buzzes"</text>
    </g>
  }
}
