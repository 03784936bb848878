// The desk, in front of the classroom's blackboard.
import ./drawing { coordinates, project, scene_height, scene_left, scene_top, scene_width }
import ./room { Desk, Hand }
import ./strip_art { Blur, StripArt }
import ../state/desk

pub view Scene() {
  live setup = desk.strip.setup

  <svg
    class="scene"
    viewBox="{scene_left} {scene_top} {scene_width} {scene_height}"
    role="img"
    aria-label="{@setup.strip.label} over the edge of a desk"
  >
    <Desk/>
    if desk.strip.state == :swinging { <Blur setup={@setup} swing={desk.strip.swing}/> }
    <StripArt setup={@setup} bend={desk.strip.bend()}/>
    <g
      class="hand"
      transform="translate({coordinates(project(-@setup.hold, @setup.strip.thickness, 0.0))})"
    >
      <Hand/>
    </g>
  </svg>
}
