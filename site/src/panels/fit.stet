// The third step: holding the pipe up to the wall.
import icons { Icon }
import ../rules/findings
import ../rules/trial
import ../state/workshop
import ./fitted_wall { FittedWall }

pub view Fit(on.back) {
  live tried = trial.run(workshop.sheet, workshop.pipe)

  <FittedWall trial={@tried}/>
  <div class="controls">
    <section class="tool">
      <h3>"Trial fitting"</h3>
      <p class="verdict" class.met={@tried.passes()} role="status">
        if @tried.passes() { "It passes." } else { "It doesn't pass yet." }
      </p>
      <ul class="findings">
        for i, finding in findings.of(@tried, workshop.sheet.wall, workshop.pipe) key i {
          <li class.met={finding.is_met}>
            <span role="img" aria-label={if finding.is_met { "Met" } else { "Not met" }}>
              <Icon name={if finding.is_met { icons.circle_check } else { icons.circle_x }}/>
            </span>
            {finding.text}
          </li>
        }
      </ul>
    </section>
    <button class.primary={not @tried.passes()} on.click={on.back()}>"Back to the bench"</button>
  </div>
}
