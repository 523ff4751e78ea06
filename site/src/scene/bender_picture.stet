// Draws the bender. Its parts are in inches from the pivot, as they stand before a pull.
import ../rules/bender { Symbol }
import ./camera { Camera }
import ./rig { Rig, pivot, upright }

pub const handle_length = 15.0
pub const scale_radius = 11.5

// The angles that are cast into a real bender.
pub const common_angles = [0, 10, 22, 30, 45, 60, 90]

fn frame(camera: Camera, rig: Rig) -> Text { "{camera.plane(pivot)} scale({rig.mirror()} 1)" }

pub view Protractor(camera: Camera, rig: Rig) {
  <g transform={frame(camera, rig)}>
    for degree in 0..=bender.max_pull {
      length = if common_angles.has(degree) { 0.9 } else { 0.4 }
      <path
        class="tick"
        class.swept={F64(degree) <= rig.degrees}
        d="M0 {scale_radius}v{length}"
        transform="rotate({upright - F64(degree)})"
      />
    }
  </g>
}

// Its children are the pipe, which lies in front of the shoe and inside the hook.
pub view Bender(camera: Camera, rig: Rig, children: view()) {
  pulled = "{frame(camera, rig)} rotate({-rig.degrees})"

  <g transform={pulled}>
    <g transform="rotate({upright})">
      <rect class="handle" x="-0.45" width="0.9" height={handle_length}/>
      <rect class="shine" x="-0.28" width="0.2" height={handle_length}/>
    </g>
    <path class="web" d="M-0.7 -3.6L-0.5 0.3L0.3 0.6L3.6 0.9A3.7 3.7 0 0 0 -0.7 -3.6Z"/>
    <rect
      class="casting"
      x="-0.7"
      y="-3.2"
      width="1.4"
      height="5.2"
      rx="0.2"
      transform="rotate({upright})"
    />
    <path
      class="casting"
      d="M-0.74 -4.23A4.29 4.29 0 0 1 4.14 1.11L2.8 0.75A2.9 2.9 0 0 0 -0.5 -2.86Z"
    />
    <path
      class="casting"
      d="M4.14 1.11L4.3 2.3l-0.35 -0.3l-0.2 0.25l-0.3 -0.35l-0.25 0.2l-0.25 -0.35l-0.3 0.15L2.2 0.7Z"
    />
    for symbol in Symbol.all {
      <path
        class="symbol"
        class.lined-up={symbol == rig.lineup.symbol}
        d={outline_of(symbol)}
        transform="rotate({F64(symbol.offset) / F64(bender.ticks_per_degree)}) translate(0 -4.2)"
      />
    }
  </g>
  children()
  <path
    class="casting"
    d="M-0.5 -2.86H-1Q-1.6 -3.2 -1.6 -4V-5.1Q-1.6 -5.5 -1.2 -5.5H-0.5Z"
    transform={pulled}
  />
}

table outline_of(symbol: Symbol) -> Str {
  :arrow => "M0 0L0.42 0.6H0.14V1.1H-0.14V0.6H-0.42Z"
  :notch => "M-0.26 -0.05H0.26L0 0.42Z"
  :star  => "M0 0.42L0.26 1.2L-0.41 0.72H0.41L-0.26 1.2Z"
}
