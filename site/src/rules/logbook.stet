// What was kept between visits when each job had one wall. It's only read now, by progress.stet.
import json { Json }
import ./jobs { Job }
import ./pipe { Pipe }
import ./tape { Span }

pub data Work { pipe: Pipe = Pipe(), spans: List<Span> = [], has_passed: Bool = false }
pub Work is Json

pub data Logbook { jobs: Map<Job, Work> = Map(), scrapped: Size = 0 }
pub Logbook is Json
