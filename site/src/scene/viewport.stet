// The frame that a scene is drawn in, which a person can turn and zoom.
import icons { Icon }
import extra/gestures
import ./camera { Orbit, Spot, picture_height, picture_width }

// `picture` is SVG. `overlay` is HTML, so its words and buttons keep their size on a small screen.
pub view Viewport(label: Str, edit orbit: Orbit, home: Orbit, picture: view(), overlay: view()) {
  var pointers = gestures.Pointers.new()

  fn zoom_by_wheel(event: PointerEvent) {
    // A plain turn of the wheel is left to scroll the page.
    if not (event.ctrl or event.meta) { return }
    event.prevent_default()
    @orbit.follow(gestures.wheel(event), event.width)
  }

  fn move_by_key(event: KeyEvent) {
    motion = gestures.key(event, picture_width, picture_height) else return
    event.prevent_default()

    // An arrow turns the scene as one finger does, and with Shift it slides it as two do.
    pointer_count = if motion.scale == 1.0 and not event.shift { 1 } else { 2 }
    @orbit.follow(gestures.Motion { ..motion, pointer_count }, picture_width)
  }

  <div class="viewport">
    <svg
      class="scene"
      viewBox="0 0 {picture_width} {picture_height}"
      role="img"
      aria-label={label}
      tabindex="0"
      on.pointerdown={if event.button == 0 { @pointers.press(event) }}
      on.pointermove={
        if @pointers.move(event) is some(motion) { @orbit.follow(motion, event.width) }
      }
      on.pointerup={@pointers.lift(event)}
      on.pointercancel={@pointers.cancel(event)}
      on.wheel={zoom_by_wheel(event)}
      on.keydown={move_by_key(event)}
    >
      picture()
    </svg>
    overlay()
    <div class="view-buttons">
      <button class="icon small" aria-label="Zoom in" on.click={@orbit.zoom_by(1.4)}>
        <Icon name={icons.plus}/>
      </button>
      <button class="icon small" aria-label="Zoom out" on.click={@orbit.zoom_by(1.0 / 1.4)}>
        <Icon name={icons.minus}/>
      </button>
      <button
        class="icon small"
        aria-label="Reset the view"
        data-tip="Reset the view. Drag the picture to look round."
        on.click={@orbit = home}
      >
        <Icon name={icons.rotate_3d}/>
      </button>
    </div>
  </div>
}

// Puts part of an overlay on a spot of the picture.
pub view Over(spot: Spot, children: view()) {
  if 0.0 <= spot.x <= picture_width and 0.0 <= spot.y <= picture_height {
    <div
      class="over"
      style.left="{spot.x / picture_width * 100.0}%"
      style.top="{spot.y / picture_height * 100.0}%"
    >
      children()
    </div>
  }
}

// The nearest spot where a control is wholly inside the picture.
pub fn within_reach(spot: Spot) -> Spot {
  Spot { x: spot.x.clamp(25.0, picture_width - 25.0), y: spot.y.clamp(25.0, picture_height - 25.0) }
}
