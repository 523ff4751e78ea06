// The apprentice's notebook, which has their measurements and the method for the job.
import ../rules/inches { unbroken }
import ../state/workshop

pub view Measurements() {
  <dl class="measurements">
    for i, reading in workshop.readings key i {
      <div><dt>{reading.title}</dt><dd>{reading.summary()}</dd></div>
    }
  </dl>
}

pub view Method(is_open: Bool) {
  <div class="paper">
    <details open={is_open}>
      <summary>"How it's done"</summary>
      <ul>
        for rule in workshop.sheet.method { <li>{unbroken(rule)}</li> }
      </ul>
    </details>
    <details>
      <summary>"Show me the numbers"</summary>
      <ol>
        for step in workshop.sheet.working { <li>{unbroken(step)}</li> }
      </ol>
    </details>
  </div>
}
