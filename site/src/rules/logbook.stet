// All that's kept between visits.
import json { Json }
import ./jobs { Job }
import ./pipe { Pipe }
import ./tape { Span }

pub data Work { pipe: Pipe = Pipe(), spans: List<Span> = [], has_passed: Bool = false }
pub Work is Json

// The newest measurement goes last, and replaces any other between the same two points.
pub fn Work.note(edit self, span: Span) {
  @spans.retain(other => not other.has_same_ends(span))
  @spans.push(span)
}

pub data Logbook { jobs: Map<Job, Work> = Map(), scrapped: Size = 0 }
pub Logbook is Json

pub fn Logbook.work_on(self, job: Job) -> Work { @jobs.get(job) else Work {} }

pub fn Logbook.update(edit self, job: Job, change: fn(edit Work)) {
  change(edit @jobs.get_or_insert(job, Work {}))
}
