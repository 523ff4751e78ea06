// The open wall's number, and the ways to another.
import icons { Icon }
import widgets/toasts
import ../rules/progress { Record, WallId }
import ../state/workshop
import ./wall_chart { WallChart }

table in_words(record: Record) -> Str {
  :clean          => "This wall can still be passed unaided. Opening its numbers, or a failed trial's debrief, would end that."
  :helped         => "This wall has had help, so it can no longer be passed unaided."
  :passed         => "This wall has been passed, but not unaided."
  :passed_unaided => "This wall has been passed unaided."
}

pub view WallBar(on.open: WallId) {
  var shows_chart = false

  <div class="wall-bar">
    <b class="wall-number" role="status">"Wall {workshop.wall.number}"</b>
    <button class="small" on.click={@shows_chart = true}>
      <Icon name={icons.grid_3x3}/>"Chart of walls"
    </button>
    <FreshWall class="small" on.open={on.open(value)}/>
    <p class="hint record {workshop.record.name}" role="status">{in_words(workshop.record)}</p>
  </div>
  if @shows_chart {
    <WallChart on.open={on.open(value)} on.close={@shows_chart = false}/>
  }
}

pub view FreshWall(on.open: WallId, ...button) {
  fn open_fresh() {
    match workshop.progress.fresh_after(workshop.wall) {
      some(fresh) => on.open(fresh)
      none => toasts.show("This job has no other untouched wall.")
    }
  }

  <button ... on.click={open_fresh()}><Icon name={icons.brick_wall}/>"Fresh wall"</button>
}
