// How the pipe is set in the bender.
import ../rules/inches { Sixteenths }
import ./workshop

var chosen: Sixteenths? = none

// The chosen mark may since have been erased, cut off or undone.
pub live mark = if @chosen is some(at) and workshop.pipe.marks.has(at) { @chosen } else { none }

pub fn choose(at: Sixteenths?) { @chosen = at }

// Pencils a mark, and slides the bender to it.
pub fn pencil(at: Sixteenths) -> ignorable Bool {
  is_marked = workshop.work(pipe => pipe.add_mark(at))
  if is_marked { choose(at) }
  is_marked
}
