// The chart of a job's hundred walls.
import icons { Icon }
import widgets/dialog
import ../rules/dice { WallNumber, wall_count }
import ../rules/progress { Standing, WallId }
import ../state/workshop

const columns = 10

pub view WallChart(on.open: WallId, on.close) {
  // Tab stops at just this wall, and the arrows move it.
  var cursor = workshop.wall.number

  fn move_by_key(event: KeyEvent) {
    wanted = match event.key {
      "ArrowLeft" => @cursor - 1
      "ArrowRight" => @cursor + 1
      "ArrowUp" => @cursor - columns
      "ArrowDown" => @cursor + columns
      "Home" => 1
      "End" => wall_count
      else => return
    }

    event.prevent_default()
    if WallNumber.of(wanted) is some(number) { Window.focus("wall-{number}") }
  }

  fn open(wall: WallId) {
    on.open(wall)
    on.close()
  }

  <dialog.Dialog class="wall-chart" aria-label="Chart of walls" on.close={on.close()}>
    <h2>"Walls for {workshop.job.title}"</h2>
    <div class="walls" role="group" aria-label="Walls" on.keydown={move_by_key(event)}>
      for number in 1..=wall_count {
        wall = WallId { job: workshop.job, number }
        standing = workshop.progress.standing_of(wall)
        <button
          id="wall-{number}"
          class="plain tile {standing.name}"
          aria-label="Wall {number}, {standing.label}"
          aria-current={wall == workshop.wall}
          tabindex={if number == @cursor { 0 } else { -1 }}
          autofocus={wall == workshop.wall}
          on.focus={@cursor = number}
          on.click={open(wall)}
        >
          "{number}"
          <Sign standing={standing}/>
        </button>
      }
    </div>
    <ul class="legend">
      for standing in Standing.all {
        <li>
          <span class="tile {standing.name}"><Sign standing={standing}/></span>{standing.label}
        </li>
      }
    </ul>
    <footer><button on.click={on.close()}>"Close"</button></footer>
  </dialog.Dialog>
}

view Sign(standing: Standing) {
  match standing {
    :untouched => {}
    :begun => <Icon name={icons.pencil}/>
    :passed => <Icon name={icons.check}/>
    :passed_unaided => <Icon name={icons.star}/>
  }
}
