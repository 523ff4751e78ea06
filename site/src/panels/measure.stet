// The first step: running a tape between two points on the wall.
import icons { Icon }
import ../rules/fitting
import ../rules/jobs { Sheet }
import ../rules/shape { Point, Shape }
import ../rules/tape { Reading, Span }
import ../scene/camera { Camera }
import ../scene/hung
import ../scene/room
import ../scene/viewport { Over, Viewport }
import ../state/workshop
import ./notebook
import ./wall_labels { WallLabels }

pub view Measure(on.done) {
  var orbit = room.home
  var hooked_on: Size? = none
  live camera = room.camera_for(@orbit)
  live route = suggested_route(workshop.sheet)
  live shown = if @hooked_on is none { workshop.readings.last() } else { none }

  fn touch(landmark: Size) {
    match @hooked_on.take() {
      none => @hooked_on = landmark
      some(from) => if from != landmark { workshop.note(Span { from, to: landmark }) }
    }
  }

  <Viewport label="The wall" orbit={edit @orbit} home={room.home}>
    view picture() {
      <room.Backdrop camera={@camera} wall={workshop.sheet.wall}/>
      <room.Fixtures camera={@camera} wall={workshop.sheet.wall}/>
      <polyline class="route" points={@camera.outline(@route)}/>
      if @shown is some(reading) { <Blade camera={@camera} reading={reading}/> }
    }
    view overlay() {
      <WallLabels camera={@camera} reading={@shown}/>
      for i, landmark in tape.landmarks(workshop.sheet) key i {
        <Over spot={@camera.project(landmark.at)}>
          <button
            class="plain pin"
            class.beckoning={@shown is none}
            aria-label="Tape at the {landmark.name}"
            aria-pressed={@hooked_on == i}
            data-tip="The {landmark.name}"
            on.click={touch(i)}
            on.keydown.escape={@hooked_on = none}
          ></button>
        </Over>
      }
    }
  </Viewport>
  <div class="controls">
    <section class="tool">
      <h3>"Measure the wall"</h3>
      <p role="status">
        if @hooked_on is none {
          "Pick a yellow point to hook the tape on."
        } else {
          "Now pick a second point to read the tape there."
        }
      </p>
      <notebook.Measurements/>
      <p class="hint">
        "The tape reads to the center of each knockout. This job allows "
        <b>"{workshop.sheet.wall.allowance}°"</b>
        " of bends in all."
      </p>
      <button class.primary={not workshop.readings.is_empty()} on.click={on.done()}>
        "Go to the bench"
      </button>
    </section>
    <notebook.Method is_open={true}/>
  </div>
  <Introduction/>
}

fn suggested_route(sheet: Sheet) -> List<Point> {
  seating =
    fitting.tidiest_seating(sheet.wall, Shape(sheet.worked_pipe)) else panic("a worked pipe fits")
  hung.hang(sheet.wall, sheet.worked_pipe, seating).line
}

view Introduction() {
  <div class="laid-flat introduction">
    <section class="tool">
      <h3><Icon name={icons.ruler}/>"1. Measure"</h3>
      <p class="hint">
        "Join the two boxes with one pipe. The dotted line is one way, but any shape that fits will pass."
      </p>
    </section>
    <section class="tool">
      <h3><Icon name={icons.spline}/>"2. Mark & bend"</h3>
      <p class="hint">
        "Pencil a mark, line it up, roll the pipe and pull the handle. Then cut it to length."
      </p>
    </section>
    <section class="tool">
      <h3><Icon name={icons.hard_hat}/>"3. Trial fit"</h3>
      <p class="hint">
        "Hold it to the wall. If it hits or misses, you'll learn which mark or bend did it."
      </p>
    </section>
  </div>
}

view Blade(camera: Camera, reading: Reading) {
  for i, leg in reading.legs key i {
    points = camera.outline([leg.from, leg.to])
    inch = camera.slope((leg.to - leg.from).normalize_or_zero()).length()
    <polyline class="blade-edge" points={points}/>
    <polyline class="blade" points={points}/>
    <polyline class="blade-ticks" points={points} stroke-dasharray="{inch * 0.1} {inch * 0.9}"/>
  }
}
