// The wall that's open, and the work that's been done on every wall.
import storage
import extra/undo
import widgets/dialog
import widgets/toasts
import ../rules/pipe { Pipe, Refusal }
import ../rules/dice { WallNumber }
import ../rules/jobs { Job }
import ../rules/progress { Entry, Progress, WallId }
import ../rules/logbook { Logbook }
import ../rules/tape { Span }

var history = undo.History<Pipe>.new()

// How many times this tab has picked up a pipe, by opening a wall or by taking a new stick.
pub var pickups = 0

// The walls have a key of their own, so a tab that still has the old page open can't save over
// them.
live saved_earlier = storage.slot("logbook", Logbook {})

// Undo mustn't erase what another tab has done.
live saved =
  storage.slot("walls", Progress(@saved_earlier.value), on.outside_change: @history.clear())

// Each tab has its own open job and walls, so that one can't switch them under another.
live open_job = storage.slot("job", Job.stub, area: :session)
live open_walls = storage.slot("open walls", Map<Job, WallNumber>(), area: :session)

pub live progress = @saved.value
pub live job = @open_job.value
pub live wall = wall_for(@job)
pub live sheet = @wall.job.sheet(@wall.number)
pub live pipe = @progress.work_on(@wall).pipe
pub live record = @progress.record_of(@wall)
pub live can_undo = @history.can_undo()
pub live can_redo = @history.can_redo()
pub live readings = @progress.work_on(@wall).spans.filter_map(span => tape.measure(@sheet, span))

// The wall that this tab last had open on a job.
pub fn wall_for(job: Job) -> WallId { WallId { job, number: @open_walls.value.get(job) else 1 } }

pub fn open(choice: WallId) {
  if choice != @wall { @history.clear() }
  @open_job.set(choice.job)
  @open_walls.change(it => it[choice.job] = choice.number)
  @pickups += 1
}

pub fn note(span: Span) { enter(:reading(span)) }

pub fn record_help() {
  if @record == :clean { enter(:help) }
}

pub fn record_pass() {
  if not @record.has_passed { enter(:pass) }
}

// Does something to the pipe, as one step to undo. If it's refused, this says why and returns
// false.
pub fn work(step: fn(edit Pipe) fails Refusal) -> ignorable Bool {
  var changed = copy @pipe
  @history.change(edit changed, step) catch refusal {
    toasts.show(refusal.reason, kind: :error)
    return false
  }

  enter(:pipe(changed))
  true
}

pub fn step_back() {
  var earlier = copy @pipe
  if @history.undo(edit earlier) { enter(:pipe(earlier)) }
}

pub fn step_forward() {
  var later = copy @pipe
  if @history.redo(edit later) { enter(:pipe(later)) }
}

// Asks whether to swap the pipe for a new stick, with this many of its bends made again.
pub fn scrap(keeping: Int = 0) -> ignorable Bool {
  doomed = copy @pipe
  fresh = Pipe.with_bends(doomed.bends[..keeping]) else panic("these bends were made before")
  stick = if keeping == 0 {
    ""
  } else {
    ", with {keeping.with_noun("good bend", "good bends")} made again"
  }

  detail = "You'll get a fresh ten-foot stick{stick}. This can't be undone."
  is_sure = await dialog.confirm(
    "Scrap this pipe?",
    detail: detail,
    accept: "Scrap it",
    is_destructive: true,
  )

  // Another tab may have changed the pipe while the question was open.
  if not is_sure or @pipe != doomed { return false }
  @history.clear()
  @saved.change(it => it.count_scrap())
  enter(:pipe(fresh))
  @pickups += 1
  true
}

fn enter(entry: Entry) {
  current = @wall
  @saved.change(it => it.enter(current, entry))
}
