import widgets/tooltips
import ./rules/jobs { Job }
import ./scene/room
import ./scene/viewport { Viewport }

var job = Job.stub
live sheet = @job.sheet()

view Page() {
  var orbit = room.home
  live camera = room.camera_for(@orbit)

  <div class="page dark">
    <header class="masthead">
      <h1>"Conduit " <span>"Bending Bench"</span></h1>
      <nav aria-label="Jobs">
        for choice in Job.all {
          <button aria-label={choice.title} on.click={@job = choice}>"{choice.number()}"</button>
        }
      </nav>
    </header>
    <main>
      <div class="job-bar">
        <hgroup><h2>"Job {@job.number()}: {@job.title}"</h2><p>{@sheet.brief}</p></hgroup>
      </div>
      <div class="stage">
        <Viewport label="The wall" orbit={edit @orbit} home={room.home}>
          view picture() {
            <room.Backdrop camera={@camera} wall={@sheet.wall}/>
            <room.Fixtures camera={@camera} wall={@sheet.wall}/>
          }
        </Viewport>
      </div>
    </main>
    <tooltips.Tooltips/>
  </div>
}
