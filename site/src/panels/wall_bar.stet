// The open wall's number, and the ways to another.
import icons { Icon }
import widgets/toasts
import ../rules/progress { WallId }
import ../state/workshop

pub view WallBar(on.open: WallId) {
  <div class="wall-bar">
    <b class="wall-number" role="status">"Wall {workshop.wall.number}"</b>
    <FreshWall class="small" on.open={on.open(value)}/>
  </div>
}

pub view FreshWall(on.open: WallId, ...button) {
  fn open_fresh() {
    match workshop.progress.fresh_after(workshop.wall) {
      some(fresh) => on.open(fresh)
      none => toasts.show("This job has no other untouched wall.")
    }
  }

  <button ... on.click={open_fresh()}><Icon name={icons.brick_wall}/>"Fresh wall"</button>
}
