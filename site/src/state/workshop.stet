// The job that's open, and the work that's been done on every job.
import storage
import ../rules/jobs { Job }
import ../rules/logbook { Logbook }
import ../rules/tape { Span }

live saved = storage.slot("logbook", Logbook {})

// Each tab has its own open job, so that one can't switch the job under another.
live open_job = storage.slot("job", Job.stub, area: :session)

pub live book = @saved.value
pub live job = @open_job.value
pub live sheet = @job.sheet()
pub live readings = @book.work_on(@job).spans.filter_map(span => tape.measure(@sheet, span))

pub fn open(choice: Job) { @open_job.set(choice) }

pub fn note(span: Span) {
  current = @job
  @saved.change(it => it.update(current, work => work.note(span)))
}
