// The picture of a trial fitting.
import icons { Icon }
import ../rules/fitting
import ../rules/shape { Point, Shape }
import ../rules/trial { Trial }
import ../scene/camera { Camera }
import ../scene/hung { runs }
import ../scene/piece { MarkNumbers, Piece }
import ../scene/room
import ../scene/tube { Tube }
import ../scene/viewport { Over, Viewport }
import ../state/workshop

pub view FittedWall(trial: Trial) {
  var orbit = room.home
  live camera = room.camera_for(@orbit)
  live wall = workshop.sheet.wall
  live held = hung.hang(@wall, workshop.pipe, trial.seating)
  live repaired_runs = match trial.debrief?.repair {
    some(repair) => hung.departures(hung.hang(@wall, repair.pipe, repair.seating), @held)
    none => []
  }

  live target = @wall.boxes_from(trial.seating.side).1.knockout

  <Viewport label="The pipe, held up to the wall" orbit={edit @orbit} home={room.home}>
    view picture() {
      <room.Backdrop camera={@camera} wall={@wall}>
        for i, run in runs(@held.line, point => point.z > 0.0) key i {
          <polyline
            class="shadow"
            points={@camera.outline(run.map(room.shadow_of))}
            stroke-width={@camera.scale * 0.8}
          />
        }
      </room.Backdrop>
      <PipeAmongFixtures camera={@camera} held={@held}/>
      for i, run in @repaired_runs key i {
        <polyline class="repaired" points={@camera.outline(run)}/>
      }
      if trial.passes() {
        <polyline class="current" points={@camera.outline(@held.line)}/>
      } else if not trial.arrival.reaches() {
        spot = @camera.project(@target)
        <polyline class="miss" points={@camera.outline([trial.arrival.at, @target])}/>
        <circle class="miss" cx={spot.x} cy={spot.y} r="16"/>
      }
    }
    view overlay() {
      <MarkNumbers camera={@camera} piece={@held} blamed={trial.debrief?.fault.blamed()?.mark}/>
      <Collisions camera={@camera} trial={trial}/>
      if not trial.arrival.reaches() {
        <Over spot={@camera.project(@target)}><span class="tag trouble below">"Missed"</span></Over>
      }
      if trial.passes() { <span class="stamp" aria-hidden="true">"Passed"</span> }
    }
  </Viewport>
}

// The pipe is drawn under the fixtures, and then again over them wherever it's in front. What's
// buried in an obstacle is shown through it.
view PipeAmongFixtures(camera: Camera, held: Piece) {
  wall = workshop.sheet.wall
  solids = room.solids(wall)
  in_the_room = runs(held.line, point => point.z > 0.0 and point.y > 0.0)
  in_front = in_the_room.flat_map(
    run => runs(run, point => not solids.any(solid => hung.is_behind(solid, point, camera.eye)))
  )

  for i, run in in_the_room key i { <Tube camera={camera} points={run}/> }
  <room.Fixtures camera={camera} wall={wall}/>
  for i, run in in_front key i { <Tube camera={camera} points={run}/> }
  <Tube camera={camera} points={held.red_end} finish={:red_tape}/>
  for ring in held.rings key ring.mark {
    <Tube camera={camera} points={ring.points} finish={:pencil}/>
  }
  for i, run in runs(held.line, point => hung.is_touching(wall, point)) key i {
    <Tube camera={camera} points={run} finish={:scraped}/>
  }
}

view Collisions(camera: Camera, trial: Trial) {
  bent = Shape(workshop.pipe)
  place = fitting.placement(workshop.sheet.wall, bent, trial.seating)

  for i, hit in trial.collisions key i {
    <Over spot={camera.project(place.transform_point(bent.point_at(hit.distance)))}>
      <span class="bang"><Icon name={icons.x}/></span>
      <span class="tag trouble above">"Hits the {hit.kind.name}"</span>
    </Over>
  }
}
