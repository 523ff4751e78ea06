// The first step: running a tape between two points on the wall.
import icons { Icon }
import ../rules/fitting
import ../rules/jobs { Sheet }
import ../rules/shape { Point, Shape }
import ../rules/tape { Leg, Reading, Span }
import ../rules/wall { WallBox }
import ../scene/camera { Camera }
import ../scene/hung
import ../scene/room
import ../scene/viewport { Over, Viewport }
import ../state/workshop
import ./notebook

pub view Measure(on.done) {
  var orbit = room.home
  var hooked_on: Size? = none
  live camera = room.camera_for(@orbit)
  live route = suggested_route(workshop.sheet)
  live shown = if @hooked_on is none { workshop.readings.last() } else { none }

  fn touch(landmark: Size) {
    match @hooked_on.take() {
      none => @hooked_on = landmark
      some(from) => if from != landmark { workshop.note(Span { from, to: landmark }) }
    }
  }

  <Viewport label="The wall" orbit={edit @orbit} home={room.home}>
    view picture() {
      <room.Backdrop camera={@camera} wall={workshop.sheet.wall}/>
      <room.Fixtures camera={@camera} wall={workshop.sheet.wall}/>
      <polyline class="route" points={@camera.outline(@route)}/>
      if @shown is some(reading) { <Blade camera={@camera} reading={reading}/> }
    }
    view overlay() {
      for box in [workshop.sheet.wall.left, workshop.sheet.wall.right] key box.name {
        <Over spot={@camera.project(place_for_name(box, @shown?.legs else []))}>
          <span class="tag wide-only">{box.name}</span>
        </Over>
      }
      for i, leg in (@shown?.legs else []) key i {
        <Over spot={@camera.project(leg.from.mix(leg.to, 0.5))}>
          <span
            class="tag leg"
            class.plumb={leg.from.y != leg.to.y}
            class.square={leg.from.z != leg.to.z}
          >
            {leg.text}
          </span>
        </Over>
      }
      for i, landmark in tape.landmarks(workshop.sheet) key i {
        <Over spot={@camera.project(landmark.at)}>
          <button
            class="plain pin"
            class.beckoning={@shown is none}
            aria-label="Tape at the {landmark.name}"
            aria-pressed={@hooked_on == i}
            data-tip="The {landmark.name}"
            on.click={touch(i)}
            on.keydown.escape={@hooked_on = none}
          ></button>
        </Over>
      }
    }
  </Viewport>
  <div class="controls">
    <section class="tool">
      <h3>"Measure the wall"</h3>
      <p role="status">
        if @hooked_on is none {
          "Pick a yellow point to hook the tape on."
        } else {
          "Now pick a second point to read the tape there."
        }
      </p>
      <notebook.Measurements/>
      <p class="hint">
        "The tape reads to the center of each knockout. This job allows "
        <b>"{workshop.sheet.wall.allowance}°"</b>
        " of bends in all."
      </p>
      <button class.primary={not workshop.readings.is_empty()} on.click={on.done()}>
        "Go to the bench"
      </button>
    </section>
    <notebook.Method is_open={true}/>
  </div>
  <Introduction/>
}

// A name goes above its box, unless the pipe or the tape's "up" label needs that room.
fn place_for_name(box: WallBox, legs: [Leg]) -> Point {
  is_below = match box.facing {
    :up => true
    :down => false
    :left | :right => legs.any(leg => leg.from == box.knockout and leg.to.y > leg.from.y)
  }

  middle = box.knockout - shape.heading(box.exit()) * 2.0
  middle + shape.y_axis * (if is_below { -4.2 } else { 4.2 })
}

fn suggested_route(sheet: Sheet) -> List<Point> {
  seating = fitting.find_seating(sheet.wall, Shape(sheet.example)) else panic("an example fits")
  hung.hang(sheet.wall, sheet.example, seating).line
}

view Introduction() {
  <div class="laid-flat introduction">
    <section class="tool">
      <h3><Icon name={icons.ruler}/>"1. Measure"</h3>
      <p class="hint">
        "Join the two boxes with one pipe. The dotted line is one way, but any shape that fits will pass."
      </p>
    </section>
    <section class="tool">
      <h3><Icon name={icons.spline}/>"2. Mark & bend"</h3>
      <p class="hint">
        "Pencil a mark, line it up, roll the pipe and pull the handle. Then cut it to length."
      </p>
    </section>
    <section class="tool">
      <h3><Icon name={icons.hard_hat}/>"3. Trial fit"</h3>
      <p class="hint">
        "Hold it to the wall. If it hits or misses, you'll learn which mark or bend did it."
      </p>
    </section>
  </div>
}

view Blade(camera: Camera, reading: Reading) {
  for i, leg in reading.legs key i {
    points = camera.outline([leg.from, leg.to])
    inch = camera.slope((leg.to - leg.from).normalize_or_zero()).length()
    <polyline class="blade-edge" points={points}/>
    <polyline class="blade" points={points}/>
    <polyline class="blade-ticks" points={points} stroke-dasharray="{inch * 0.1} {inch * 0.9}"/>
  }
}
