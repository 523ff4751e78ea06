// Draws a job's wall, with its boxes and obstacles.
import vectors { vec3 }
import ../rules/shape { Point }
import ../rules/wall { Kind, Obstacle, Solid, Wall, WallBox, height, width }
import ./camera { Camera, Orbit }

pub const home = Orbit { yaw: -14.0, pitch: 24.0 }

pub fn camera_for(orbit: Orbit) -> Camera { Camera(orbit, vec3(width / 2.0, 19.6, 0.0), 11.4) }

// The light comes from above and to the left.
pub fn shadow_of(point: Point) -> Point {
  depth = max(point.z, 0.0)
  vec3(point.x + depth * 0.4, point.y - depth * 0.55, 0.0)
}

// The wall and the floor. Its children are more shadows to cast on the wall.
pub view Backdrop(camera: Camera, wall: Wall, children: view()) {
  floor = [vec3(0.0, 0.0, 0.0), vec3(width, 0.0, 0.0), vec3(width, 0.0, 14.0), vec3(0.0, 0.0, 14.0)]

  <defs>
    <pattern id="blocks" width="16" height="16" patternUnits="userSpaceOnUse">
      <path class="mortar" d="M0 0H16M0 8H16M0 16H16M4 0V8M12 8V16"/>
    </pattern>
    <radialGradient id="lamplight" cx="0.35" cy="0.85" r="1">
      <stop offset="0" stop-color="#fff6e0" stop-opacity="0.35"/>
      <stop offset="1" stop-color="#141a24" stop-opacity="0.4"/>
    </radialGradient>
    <clipPath id="on-wall">
      <rect width={width} height={height} transform={camera.plane(Point.zero())}/>
    </clipPath>
  </defs>
  <polygon class="floor" points={camera.outline(floor)}/>
  <g class="wall">
    <Block
      camera={camera}
      solid={Solid { low: vec3(0.0, 0.0, -3.0), high: vec3(width, height, 0.0) }}
    >
      <rect width={width} height={height} fill="url(#blocks)"/>
      <rect width={width} height={height} fill="url(#lamplight)"/>
    </Block>
  </g>
  <g class="shadows" clip-path="url(#on-wall)">
    for i, solid in solids(wall) key i { <polygon points={camera.outline(shadow_outline(solid))}/> }
    children()
  </g>
}

// All that stands out from the wall, as it's drawn.
pub fn solids(wall: Wall) -> List<Solid> {
  wall.fixtures.map(fixture => below_ceiling(fixture.solid))
    + [body_of(wall.left), body_of(wall.right)]
}

fn below_ceiling(solid: Solid) -> Solid {
  Solid { ..solid, high: vec3(solid.high.x, min(solid.high.y, height), solid.high.z) }
}

fn body_of(box: WallBox) -> Solid {
  center = box.center()
  Solid { low: center - vec3(2.0, 2.0, 1.0), high: center + vec3(2.0, 2.0, 1.0) }
}

fn shadow_outline(solid: Solid) -> List<Point> {
  (left, right) = (solid.low.x - solid.rounding, solid.high.x + solid.rounding)
  (bottom, top, depth) = (solid.low.y, solid.high.y, solid.high.z + solid.rounding)
  corners = [
    vec3(left, bottom, 0.0),
    vec3(left, top, 0.0),
    vec3(right, top, 0.0),
    vec3(right, top, depth),
    vec3(right, bottom, depth),
    vec3(left, bottom, depth),
  ]
  corners.map(shadow_of)
}

pub view Fixtures(camera: Camera, wall: Wall) {
  back_to_front = wall.fixtures.sorted_by(fixture => fixture.solid.low.x * camera.eye.x)

  for i, fixture in back_to_front key i { <Fixture camera={camera} fixture={fixture}/> }
  for i, box in [wall.left, wall.right] key i {
    <g class="box">
      connector = [box.knockout, box.exit().transform_point(shape.x_axis)]
      <polyline
        class="connector"
        points={camera.outline(connector)}
        stroke-width={camera.scale * 1.2}
      />
      <Block camera={camera} solid={body_of(box)}>
        <rect class="recess" x="0.25" y="0.25" width="3.5" height="3.5" rx="0.3"/>
        <circle class="seam" cx="2" cy="2" r="0.5"/>
        <circle class="bright" cx="0.55" cy="3.45" r="0.32"/>
        <circle class="bright" cx="3.45" cy="0.55" r="0.32"/>
      </Block>
    </g>
  }
}

view Fixture(camera: Camera, fixture: Obstacle) {
  solid = below_ceiling(fixture.solid)
  size = solid.high - solid.low

  <g class="fixture {fixture.kind.name}">
    if solid.rounding > 0.0 {
      <Cylinder camera={camera} solid={solid}/>
    } else {
      <Block camera={camera} solid={solid}>
        <Trim kind={fixture.kind} wide={size.x} tall={size.y}/>
      </Block>
    }
  </g>
}

// The three faces that the camera can see. The children are drawn on the front one, in inches from
// its bottom left corner.
view Block(camera: Camera, solid: Solid, children: view()) {
  (low, high) = (solid.low, solid.high)
  size = high - low
  side_corner = vec3(if camera.eye.x < 0.0 { low.x } else { high.x }, low.y, low.z)

  <rect
    class="flank"
    width={size.z}
    height={size.y}
    transform={camera.plane(side_corner, across: shape.z_axis)}
  />
  <rect
    class="bright"
    width={size.x}
    height={size.z}
    transform={camera.plane(vec3(low.x, high.y, low.z), up: shape.z_axis)}
  />
  <g transform={camera.plane(vec3(low.x, low.y, high.z))}>
    <rect class="front" width={size.x} height={size.y}/>
    children()
  </g>
}

view Cylinder(camera: Camera, solid: Solid) {
  (foot, top) = (camera.project(solid.low), camera.project(solid.high))
  radius = solid.rounding * camera.scale
  squashed = radius * camera.eye.y

  <linearGradient id="iron">
    <stop offset="0" stop-color="#2b2d31"/>
    <stop offset="0.3" stop-color="#6b6f77"/>
    <stop offset="1" stop-color="#17181b"/>
  </linearGradient>
  <path
    fill="url(#iron)"
    d="M{top.x - radius} {top.y}V{foot.y}a{radius} {squashed} 0 0 0 {radius * 2.0} 0V{top.y}Z"
  />
  <ellipse cx={top.x} cy={top.y} rx={radius} ry={squashed} fill="#0d0e10" stroke="#6b6f77"/>
}

// The details that tell one kind of obstacle from another.
view Trim(kind: Kind, wide: F64, tall: F64) {
  match kind {
    :panel => {
      <rect class="seam" x="1.2" y="1.2" width={wide - 2.4} height={tall - 2.4} rx="0.4"/>
      <rect class="recess" x={wide - 2.8} y={tall / 2.0 - 1.0} width="0.8" height="2" rx="0.2"/>
      <g transform="translate({wide / 2.0} {tall - 6.0})">
        <path d="M-1.8 0H1.8L0 3.1Z" fill="#f5c518"/>
        <path d="M0.3 2.2L-0.5 1.1H-0.05L-0.3 0.3L0.5 1.4H0.05Z" fill="#222"/>
      </g>
    }
    :heater => for slat in 1..=5 {
      <rect
        class="recess"
        x="2"
        y={tall - 1.0 - F64(slat) * 1.1}
        width={wide - 4.0}
        height="0.45"
        rx="0.2"
      />
    }
    :window => for pane in 0..2 {
      left = 1.2 + F64(pane) * (wide / 2.0 - 0.7)
      <rect x={left} y="1.2" width={wide / 2.0 - 1.7} height={tall - 2.4} fill="#8fc1de"/>
      <path d="M{left + 2.0} {tall - 9.0}l5 6m-3.5 -7l6 7" stroke="#fff8" stroke-width="0.4"/>
    }
    :duct => for section in 0..3 {
      step = tall / 3.0
      <path class="seam" d="M0 {F64(section) * step}h{wide}l{-wide} {step}h{wide}Z"/>
    }
    else => for tie in 0..3 {
      <circle class="recess" cx="2" cy={F64(tie) * 14.0 + 5.0} r="0.3"/>
      <circle class="recess" cx={wide - 2.0} cy={F64(tie) * 14.0 + 5.0} r="0.3"/>
    }
  }
}
