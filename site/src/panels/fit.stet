// The third step: holding the pipe up to the wall.
import icons { Icon }
import ../rules/findings
import ../rules/inches { show }
import ../rules/progress { WallId }
import ../rules/trial
import ../state/workshop
import ./bend_log { BendLog }
import ./debrief_card { DebriefCard }
import ./fitted_wall { FittedWall }
import ./wall_bar { FreshWall }

pub view Fit(on.back, on.next: WallId) {
  live tried = trial.run(workshop.sheet, workshop.pipe)

  task sign_off {
    run while @tried.passes()

    workshop.record_pass()
  }

  <FittedWall trial={@tried}/>
  <div class="controls">
    <section class="tool">
      <h3>"Trial fitting"</h3>
      <p class="verdict" class.met={@tried.passes()} role="status">
        if @tried.passes() { "It passes." } else { "It doesn't pass yet." }
      </p>
      <ul class="findings">
        for i, finding in findings.of(@tried, workshop.sheet.wall, workshop.pipe) key i {
          <li class.met={finding.is_met}>
            <span role="img" aria-label={if finding.is_met { "Met" } else { "Not met" }}>
              <Icon name={if finding.is_met { icons.circle_check } else { icons.circle_x }}/>
            </span>
            {finding.text}
          </li>
        }
      </ul>
    </section>
    if @tried.debrief is some(debrief) { <DebriefCard debrief={debrief} on.restart={on.back()}/> }
    if @tried.passes() and workshop.job.next() is some(next) {
      <button class="primary" on.click={on.next(workshop.wall_for(next))}>
        "Next job: {next.title}"
      </button>
    }
    if @tried.passes() { <FreshWall on.open={on.next(value)}/> }
    <button class.primary={not @tried.passes()} on.click={on.back()}>"Back to the bench"</button>
  </div>
  <section class="tool laid-flat">
    if @tried.debrief?.repair.pipe is some(repaired) {
      <h3>
        <span class="key"></span>
        if @tried.debrief?.remedy is some(:saw(_)) {
          "A pipe that would pass next time, {show(repaired.length)} long"
        } else {
          "A pipe that would pass, cut to {show(repaired.length)}"
        }
      </h3>
      <BendLog pipe={repaired}/>
    } else {
      <h3>"Your pipe, cut to {show(workshop.pipe.length)}"</h3>
      <BendLog pipe={workshop.pipe}/>
    }
  </section>
}
