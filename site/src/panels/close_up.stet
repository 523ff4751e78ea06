// The pipe in the bender, with a handle to drag.
import icons { Icon }
import page
import vectors { vec2, vec3 }
import extra/gestures
import ../rules/bender
import ../rules/inches { Sixteenths }
import ../rules/shape { Shape }
import ../scene/bender_picture { Bender, Protractor, common_angles, handle_length, scale_radius }
import ../scene/camera { Camera, Orbit, picture_width }
import ../scene/piece { Conduit, Grid, MarkNumbers, Piece }
import ../scene/rig { Rig }
import ../scene/viewport { Over, Viewport }
import ../state/handle
import ../state/setup
import ../state/workshop

const home = Orbit { yaw: -20.0, pitch: 16.0 }

pub view CloseUp(mark: Sixteenths) {
  var orbit = home
  live camera = Camera(@orbit, vec3(0.0, 8.0, 0.0), 20.0)
  live rig = Rig { mark, lineup: setup.lineup, roll: setup.roll, degrees: handle.degrees }
  live bent = Shape(workshop.pipe)
  live held_pipe = piece.trace_piece(workshop.pipe, distance => @rig.point_at(@bent, distance))

  <Viewport label="The pipe in the bender" orbit={edit @orbit} home={home}>
    view picture() {
      <Grid transform={@camera.plane(vec3(0.0, -0.9, 0.0), up: shape.z_axis)}/>
      <Protractor camera={@camera} rig={@rig}/>
      <Bender camera={@camera} rig={@rig}><Conduit camera={@camera} piece={@held_pipe}/></Bender>
      <Inset orbit={@orbit} whole={@held_pipe}/>
    }
    view overlay() {
      for angle in common_angles {
        <Over spot={@camera.project(@rig.on_handle(scale_radius - 0.9, F64(angle)))}>
          <span class="graduation wide-only" aria-hidden="true">"{angle}"</span>
        </Over>
      }
      <MarkNumbers camera={@camera} piece={@held_pipe} chosen={mark}/>
      <Gauge mark={mark}/>
      <Over
        spot={viewport.within_reach(@camera.project(@rig.on_handle(handle_length, @rig.degrees)))}
      >
        <Grip camera={@camera} rig={@rig} key={mark}/>
      </Over>
      <p class="caption">"Drag the yellow grip, and let go to bend. Escape calls it off."</p>
    }
  </Viewport>
}

view Gauge(mark: Sixteenths) {
  (angle, note) = match (handle.held, setup.begun) {
    (some(pull), _) => (pull, "will spring back to {bender.after_springback(pull)}°")
    (_, some(bend)) => (bend.degrees(), "sprang back from {bend.pull}°")
    else => (0, "not bent yet")
  }

  <div class="gauge">
    <span>"Mark {workshop.pipe.number_of(mark)} · {inches.show(mark)}"</span>
    <b>"{angle}°"</b>
    <span>{note}</span>
  </div>
}

// The Pull button does the same for a keyboard or a screen reader.
view Grip(camera: Camera, rig: Rig) {
  var pointers = gestures.Pointers.new()

  fn grab(event: PointerEvent) {
    if event.button != 0 { return }
    @pointers.press(event)
    handle.grab()
  }

  fn drag(event: PointerEvent) {
    if @pointers.move(event) is none { return }
    frame = page.rect(".scene") else return
    spot = vec2(event.client_x - frame.x, event.client_y - frame.y) * (picture_width / frame.width)
    handle.drag_to(rig.pull_toward(camera, spot))
  }

  // A hold doesn't outlast the grip that it began on, or the window's focus.
  task abandon_stale_holds {
    loop {
      handle.abandon()
      await Window.wait_for(["blur"])
    }
  }

  <div
    class="grip"
    tabindex="-1"
    on.pointerdown={grab(event)}
    on.pointermove={drag(event)}
    on.pointerup={
      @pointers.lift(event)
      handle.let_go()
    }
    on.pointercancel={
      @pointers.cancel(event)
      handle.abandon()
    }
    on.keydown.escape={handle.abandon()}
  >
    <Icon name={icons.hand}/>
  </div>
}

// A small picture of the whole pipe, since most of it is out of the close-up.
view Inset(orbit: Orbit, whole: Piece) {
  framed = Camera.framing(Orbit { yaw: orbit.yaw, pitch: orbit.pitch }, whole.line)

  <g transform="translate(770 12) scale(0.22)">
    <rect class="inset" width="990" height="540" rx="40"/>
    <polyline class="outline" points={framed.outline(whole.line)}/>
    <polyline class="outline red" points={framed.outline(whole.red_end)}/>
  </g>
}
