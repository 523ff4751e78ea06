// The apprentice's notebook, which has their measurements and the method for the job.
import ../rules/inches { unbroken }
import ../state/workshop

pub view Measurements() {
  <dl class="measurements">
    for i, reading in workshop.readings key i {
      <div><dt>{reading.title}</dt><dd>{reading.summary()}</dd></div>
    }
  </dl>
}

pub view Method(is_open: Bool) {
  var shows_numbers = false

  fn toggle_numbers() {
    if not @shows_numbers { workshop.record_help() }
    @shows_numbers = not @shows_numbers
  }

  <div class="paper">
    <details open={is_open}>
      <summary>"How it's done"</summary>
      <ul>
        for rule in workshop.sheet.method { <li>{unbroken(rule)}</li> }
      </ul>
    </details>
    <details open={@shows_numbers}>
      <summary on.click.prevent={toggle_numbers()}>"Show me the numbers"</summary>
      // They aren't on the page until they've been counted as help, or a search could find them.
      if @shows_numbers {
        <ol>
          for step in workshop.sheet.working { <li>{unbroken(step)}</li> }
        </ol>
        <p class="rounding">"Round each figure to the nearest sixteenth, halves up, as you go."</p>
      }
    </details>
  </div>
}
