// The second step: marking, bending and cutting.
import icons { Icon }
import ../rules/pipe { Pipe }
import ../scene/camera { Camera, Orbit }
import ../scene/piece { Conduit, Grid, MarkNumbers }
import ../scene/viewport { Viewport }
import ../state/setup
import ../state/workshop
import ./bend_log { BendLog }
import ./bender_controls { BenderControls }
import ./close_up { CloseUp }
import ./hand_tools { Pencil, Saw }
import ./notebook
import ./strip { Strip }

pub view Bench(on.done) {
  if setup.mark is some(mark) { <CloseUp mark={mark}/> } else { <WholePipe/> }
  <section class="tool laid-flat">
    <PipeButtons/>
    <Strip/>
    if not workshop.pipe.bends.is_empty() { <BendLog pipe={workshop.pipe}/> }
  </section>
  <div class="controls">
    <Pencil/>
    <BenderControls/>
    <Saw/>
    <button class="primary" on.click={on.done()}>"Try it on the wall"</button>
    <notebook.Measurements/>
    <notebook.Method is_open={false}/>
  </div>
}

const home = Orbit { yaw: -20.0, pitch: 20.0 }

view WholePipe() {
  var orbit = home
  live whole = piece.laid_out(workshop.pipe)
  live camera = Camera.framing(@orbit, @whole.line)

  <Viewport label="The whole pipe" orbit={edit @orbit} home={home}>
    view picture() {
      <Grid transform={@camera.plane(@whole.line[0])}/>
      <Conduit camera={@camera} piece={@whole}/>
    }
    view overlay() {
      <MarkNumbers camera={@camera} piece={@whole}/>
      <p class="caption">
        if workshop.pipe.marks.is_empty() {
          "Pencil a mark: type its distance, or click the pipe on the tape below."
        } else {
          "Pick a mark on the tape below to put it in the bender."
        }
      </p>
    }
  </Viewport>
}

view PipeButtons() {
  <div class="pipe-buttons">
    <h3><Icon name={icons.ruler}/>"Along the tape"</h3>
    (total, allowance) = (workshop.pipe.total_degrees(), workshop.sheet.wall.allowance)
    <span class="badge allowance" class.danger={total > allowance}>
      "{total}° of {allowance}° allowed"
    </span>
    <button class="ghost small" disabled={not workshop.can_undo} on.click={workshop.step_back()}>
      <Icon name={icons.undo_2}/>"Undo"
    </button>
    <button class="ghost small" disabled={not workshop.can_redo} on.click={workshop.step_forward()}>
      <Icon name={icons.redo_2}/>"Redo"
    </button>
    <button
      class="ghost small"
      disabled={workshop.pipe == Pipe()}
      on.click={await workshop.scrap()}
    >
      <Icon name={icons.trash_2}/>"New stick"
    </button>
  </div>
}
