// The job that's open, and the work that's been done on every job.
import storage
import extra/undo
import widgets/dialog
import widgets/toasts
import ../rules/pipe { Pipe, Refusal }
import ../rules/jobs { Job }
import ../rules/logbook { Logbook }
import ../rules/tape { Span }

var history = undo.History<Pipe>.new()

// Undo mustn't erase what another tab has done.
live saved = storage.slot("logbook", Logbook {}, on.outside_change: @history.clear())

// Each tab has its own open job, so that one can't switch the job under another.
live open_job = storage.slot("job", Job.stub, area: :session)

pub live book = @saved.value
pub live job = @open_job.value
pub live sheet = @job.sheet(1)
pub live pipe = @book.work_on(@job).pipe
pub live can_undo = @history.can_undo()
pub live can_redo = @history.can_redo()
pub live readings = @book.work_on(@job).spans.filter_map(span => tape.measure(@sheet, span))

pub fn open(choice: Job) {
  if choice != @job { @history.clear() }
  @open_job.set(choice)
}

pub fn note(span: Span) {
  current = @job
  @saved.change(it => it.update(current, entry => entry.note(span)))
}

pub fn record_pass() {
  current = @job
  if @book.work_on(current).has_passed { return }
  @saved.change(it => it.update(current, entry => entry.has_passed = true))
}

// Does something to the pipe, as one step to undo. If it's refused, this says why and returns
// false.
pub fn work(step: fn(edit Pipe) fails Refusal) -> ignorable Bool {
  var changed = copy @pipe
  @history.change(edit changed, step) catch refusal {
    toasts.show(refusal.reason, kind: :error)
    return false
  }

  keep(changed)
  true
}

pub fn step_back() {
  var earlier = copy @pipe
  if @history.undo(edit earlier) { keep(earlier) }
}

pub fn step_forward() {
  var later = copy @pipe
  if @history.redo(edit later) { keep(later) }
}

// Asks whether to swap the pipe for a new stick, with this many of its bends made again.
pub fn scrap(keeping: Int = 0) -> ignorable Bool {
  doomed = copy @pipe
  fresh = Pipe.with_bends(doomed.bends[..keeping]) else panic("these bends were made before")
  stick = if keeping == 0 {
    ""
  } else {
    ", with {keeping.with_noun("good bend", "good bends")} made again"
  }

  detail = "You'll get a fresh ten-foot stick{stick}. This can't be undone."
  is_sure = await dialog.confirm(
    "Scrap this pipe?",
    detail: detail,
    accept: "Scrap it",
    is_destructive: true,
  )

  // Another tab may have changed the pipe while the question was open.
  if not is_sure or @pipe != doomed { return false }
  @history.clear()
  @saved.change(it => it.scrapped += 1)
  keep(fresh)
  true
}

fn keep(kept: Pipe) {
  current = @job
  @saved.change(it => it.update(current, entry => entry.pipe = copy kept))
}
