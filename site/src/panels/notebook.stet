// The apprentice's notebook, which has their measurements and the method for the job.
import ../rules/inches { unbroken }
import ../rules/look_back
import ../rules/progress { WallId }
import ../state/workshop

pub view Measurements() {
  <dl class="measurements">
    for i, reading in workshop.readings key i {
      <div><dt>{reading.title}</dt><dd>{reading.summary()}</dd></div>
    }
  </dl>
}

pub view Method(is_open: Bool) {
  var shows_numbers = false

  fn toggle_numbers() {
    if not @shows_numbers { workshop.record_help() }
    @shows_numbers = not @shows_numbers
  }

  <div class="paper">
    <details open={is_open}>
      <summary>"How it's done"</summary>
      <ul>
        for rule in workshop.sheet.method { <li>{unbroken(rule)}</li> }
      </ul>
    </details>
    if look_back.wall_before(workshop.wall) is some(before) { <Example wall={before}/> }
    <details class="numbers" open={@shows_numbers}>
      <summary on.click.prevent={toggle_numbers()}>"Show me the numbers"</summary>
      // They aren't on the page until they've been counted as help, or a search could find them.
      if @shows_numbers { <Working steps={workshop.sheet.working}/> }
    </details>
  </div>
}

view Example(wall: WallId) {
  // Reading an example saves nothing, so it can't cost any wall its unaided pass.
  claim never uses Storage.set

  var is_open = false

  <details class="example" open={@is_open}>
    <summary on.click.prevent={@is_open = not @is_open}>"Example: wall {wall.number}"</summary>
    if @is_open {
      example = look_back.example_of(wall, workshop.progress)
      <div class="slip">
        <p class="whose">
          "These figures are for wall {wall.number}. You're on wall {workshop.wall.number}, which has its own."
        </p>
        <dl><dt>{example.reading.title}</dt><dd>{example.reading.summary()}</dd></dl>
        if example.working is some(steps) {
          <Working steps={steps}/>
        } else {
          <p class="withheld">
            "Wall {wall.number} can still be passed unaided, so its numbers are left out. They'll be here once you've passed it, or opened its numbers there."
          </p>
        }
      </div>
    }
  </details>
}

view Working(steps: [Text]) {
  <ol>
    for step in steps { <li>{unbroken(step)}</li> }
  </ol>
  <p class="rounding">"Round each figure to the nearest sixteenth, halves up, as you go."</p>
}
