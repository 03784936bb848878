// The strip from the side, as the slow-motion camera sees it.
import ./drawing { polygon }
import ./load_art { CoinArt, PuttyArt, coin_lift, standing_on }
import ../rules/film { dip_share, phase_of }
import ../rules/motion { Motion }
import ../rules/pitch { Half, free_length, frequency }
import ../rules/setup { Setup }
import ../rules/shape { Bend, Point, belly, clamped_at, travel, underside }

const tip_x = 378.0
const desk_y = 138.0

// The flash of a slap fades over this much of the way down and back.
const flash_time = 0.45

// A short strip's dip can fall between two frames, so a flash lasts at least this much of a cycle.
const briefest_flash = 0.04

fn flash_age(strip: Motion) -> F64 {
  phase_of(strip) / max(flash_time * dip_share(strip.setup), briefest_flash)
}

// Any closer than for this reach, and a lump of putty would fill the picture.
const closest_reach = 34.0

// The camera zooms to fit the part that's free to move. A strip that's slid right in lifts so high
// that its height can be what counts.
fn zoom(setup: Setup) -> F64 {
  highest = travel(setup, :up) + setup.strip.thickness
  min(330.0 / (max(setup.reach(), closest_reach) + 12.0), (desk_y - 8.0) / highest)
}

// Where a point that's this far past the desk's edge is in the picture.
fn across(setup: Setup, x: F64) -> F64 { tip_x - (setup.overhang - x) * zoom(setup) }

fn side(setup: Setup, bend: Bend, from_x: F64) -> Text {
  // A blade at its true thickness would be too fine to see.
  thickness = max(setup.strip.thickness, 2.5 / zoom(setup))
  points = underside(setup, bend).filter(point => point.x >= from_x)
  bottom = points.map(point => Point { x: point.x, y: -point.y })
  top = bottom.reversed().map(point => Point {
    x: point.x,
    y: point.y - belly(setup.strip, setup.overhang - point.x) - thickness,
  })

  polygon(bottom + top)
}

pub view CloseUp(strip: Motion) {
  live setup = strip.setup
  live edge = across(@setup, 0.0)
  live finger = across(@setup, -@setup.hold)
  live is_moving = strip.state != :still

  <svg class="close-up" viewBox="0 0 400 290" role="img" aria-label="The strip from the side">
    <rect class="wood" x="0" y={desk_y} width={@edge} height="46"/>
    <g class="zoomed" transform="translate({@edge} {desk_y}) scale({zoom(@setup)})">
      for half in Half.all {
        <polygon
          class="extreme {half.name}"
          points={side(@setup, Bend { half, amount: strip.swing }, -@setup.hold)}
        />
      }
      <polygon class="whole" points={side(@setup, strip.bend(), -300.0)}/>
      if @is_moving {
        <polygon
          class="free {strip.half.name}"
          points={side(@setup, strip.bend(), clamped_at(@setup, strip.half))}
        />
      }
      <Loads strip={strip}/>
    </g>
    <Finger x={@finger} y={desk_y - max(@setup.strip.thickness * zoom(@setup), 2.5)}/>
    if strip.contacts > 0 and strip.state != :held and flash_age(strip) < 1.0 {
      <Flash from={@finger} to={@edge} age={flash_age(strip)}/>
    }
    for half in Half.all {
      <Length setup={@setup} half={half} is_active={@is_moving and half == strip.half}/>
    }
  </svg>
}

view Loads(strip: Motion) {
  if strip.setup.putty is some(putty) {
    <g transform={standing_on(strip, putty.place, 0.0)}>
      <PuttyArt grams={putty.grams} is_from_above={false}/>
    </g>
  }
  if strip.setup.coin is some(place) {
    <g class="hopping" transform={standing_on(strip, place, coin_lift(strip, place))}>
      <CoinArt is_from_above={false}/>
    </g>
  }
}

view Finger(x: F64, y: F64) {
  <g transform="translate({x} {y}) rotate(-10)">
    <rect class="finger" x="-13" y="-170" width="26" height="170" rx="13"/>
    <rect class="nail" x="-8" y="-25" width="16" height="20" rx="7"/>
  </g>
}

// `age` goes from 0 to 1.
view Flash(from: F64, to: F64, age: F64) {
  <g class="flash" opacity={1.0 - age * age}>
    <path class="contact" d="M{from} {desk_y + 2.0}H{to}"/>
    for degrees in 35..=155 by 30 {
      <path transform="translate({to} {desk_y}) rotate({degrees})" d="M{10.0 + 22.0 * age} 0h11"/>
    }
    <text x={min(to + 6.0, 340.0)} y={desk_y - 34.0 - 10.0 * age}>"slap!"</text>
  </g>
}

// A bar as long as the part that swings in one half of the cycle.
view Length(setup: Setup, half: Half, is_active: Bool) {
  live length = free_length(setup, half)
  live y = if half == :down { 247.0 } else { 277.0 }
  live words = if half == :down { "going down" } else { "coming up" }

  <g class="length {half.name}" class.active={is_active}>
    <path d="M{across(setup, setup.overhang - @length)} {@y - 4.0}v8m0 -4H{tip_x}m0 -4v8"/>
    <text x={tip_x - 6.0} y={@y - 7.0}>
      "{@words}: {@length.to_fixed(0)} mm, {frequency(setup, half).to_fixed(0)} Hz"
    </text>
  </g>
}

test "the tip never lifts out of the picture" (drawn: Setup, overhang: u8) {
  for setup in [drawn, drawn.slid_to(F64(overhang) / 8.0)] {
    expect (travel(setup, :up) + setup.strip.thickness) * zoom(setup) < desk_y

    // From 30 mm up, the length alone decides.
    if setup.overhang >= 30.0 { expect zoom(setup) == 330.0 / (setup.reach() + 12.0) }
  }
}
