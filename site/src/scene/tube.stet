// Draws conduit.
import ../rules/bender { pipe_radius }
import ../rules/shape { Point }
import ./camera { Camera }

pub type Finish = steel | red_tape | pencil | scraped

// Three strokes, each narrower and lighter than the last, make a line look round.
pub view Tube(camera: Camera, points: List<Point>, finish: Finish = :steel) {
  outline = camera.outline(points)
  width = pipe_radius * 2.0 * camera.scale

  <g class="tube {finish.name}">
    <polyline class="rim" points={outline} stroke-width={width + 1.5}/>
    <polyline class="body" points={outline} stroke-width={width * 0.75}/>
    <polyline
      class="glint"
      points={outline}
      stroke-width={width * 0.25}
      transform="translate({width * -0.13} {width * -0.13})"
    />
  </g>
}

// How many inches of the red end are wrapped in tape.
pub const taped = 1.75
