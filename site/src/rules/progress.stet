// All that's kept between visits: each wall's pipe, tape readings and record.
import json { Json }
import ./dice { WallNumber, wall_count }
import ./jobs { Job }
import ./logbook { Logbook }
import ./pipe { Pipe }
import ./tape { Span }

pub data WallId { job: Job, number: WallNumber }
pub WallId is Json

// Whether a wall has passed, and whether help came first. Help after a pass makes no difference.
pub table Record | has_passed: Bool {
  clean          | false
  helped         | false
  passed         | true
  passed_unaided | true
}

pub Record is Json

pub data Work { pipe: Pipe = Pipe(), spans: List<Span> = [], record: Record = :clean }
pub Work is Json

// All that can happen on a wall. Help is the numbers or a debrief being shown.
pub type Entry = reading(Span) | pipe(Pipe) | help | pass

fn Work.enter(edit self, entry: Entry) {
  match entry {
    // The newest measurement goes last, and replaces any other between the same two points.
    :reading(span) => {
      @spans.retain(other => not other.has_same_ends(span))
      @spans.push(span)
    }
    :pipe(kept) => @pipe = kept
    :help => if @record == :clean { @record = :helped }
    :pass => match @record {
      :clean => @record = :passed_unaided
      :helped => @record = :passed
      :passed | :passed_unaided => {}
    }
  }
}

// Only this file can change a wall's work, and `enter` is the one way that it does.
pub type Progress { walls: Map<WallId, Work> = Map(), pub readonly scrapped: Size = 0 }
  // Once a wall has had help, nothing can lead to its being passed unaided.
  claim every method {
    every wall: WallId {
      if (old self).record_of(wall) is :helped | :passed { @record_of(wall) is :helped | :passed }
    }
  }

pub Progress is Json

// Nothing says what was shown on a job that has old work, so it counts as having had help.
pub fn Progress.new(earlier: Logbook) -> Progress {
  claim result.scrapped == earlier.scrapped
  claim every wall: WallId {
    work = result.work_on(wall)
    if wall.number == 1 and earlier.jobs.get(wall.job) is some(kept) {
      work.pipe == kept.pipe
        and work.spans == kept.spans
        and work.record == if kept.has_passed { Record.passed } else { Record.helped }
    } else {
      work == Work {}
    }
  }

  var walls = Map<WallId, Work>()
  for job, kept in earlier.jobs {
    invariant every wall: WallId {
      if wall.number == 1 and not _rest.has(wall.job) and earlier.jobs.get(wall.job) is some(done) {
        walls.get(wall) == carried_over(done)
      } else {
        not walls.has(wall)
      }
    }

    walls[WallId { job, number: 1 }] = carried_over(kept)
  }

  Progress { walls, scrapped: earlier.scrapped }
}

fn carried_over(kept: logbook.Work) -> Work {
  Work {
    pipe: kept.pipe,
    spans: kept.spans,
    record: if kept.has_passed { :passed } else { :helped },
  }
}

pub fn Progress.work_on(self, wall: WallId) -> Work { @walls.get(wall) else Work {} }

pub fn Progress.record_of(self, wall: WallId) -> Record { @walls.get(wall)?.record else :clean }

pub fn Progress.enter(edit self, wall: WallId, entry: Entry) {
  // Nothing that's done on one wall changes the pipe, readings or record of another.
  claim every other: WallId { other == wall or @work_on(other) == old @work_on(other) }
  claim @scrapped == old @scrapped

  // The wall itself keeps all that the entry isn't about.
  claim @work_on(wall).pipe == if entry is :pipe(kept) { kept } else { old @work_on(wall).pipe }
  claim if entry is :reading(span) {
    @work_on(wall).spans.last() == span
  } else {
    @work_on(wall).spans == old @work_on(wall).spans
  }

  // A pass is unaided just when it comes on a clean record, which help or a pass ends for good.
  spec was = old @record_of(wall)
  claim (@record_of(wall) == :clean) == (was == :clean and entry != :help and entry != :pass)
  claim (@record_of(wall) == :passed_unaided)
    == (was == :passed_unaided or (was == :clean and entry == :pass))
  claim @record_of(wall).has_passed == (was.has_passed or entry == :pass)

  @walls.get_or_insert(wall, Work {}).enter(entry)
}

pub fn Progress.count_scrap(edit self) {
  claim identical(@walls, old @walls) and @scrapped == old @scrapped + 1

  @scrapped += 1
}

pub fn Progress.is_untouched(self, wall: WallId) -> Bool {
  spec work = @work_on(wall)
  claim result
    == (work.spans.is_empty()
      and work.record == :clean
      and work.pipe.marks.is_empty()
      and work.pipe.length == 120 * 16)

  @work_on(wall) == Work {}
}

pub table Standing | label: Str {
  untouched        | "untouched"
  begun            | "begun"
  passed           | "passed"
  passed_unaided   | "passed unaided"
}

pub fn Progress.standing_of(self, wall: WallId) -> Standing {
  match @record_of(wall) {
    :passed_unaided => :passed_unaided
    :passed => :passed
    :clean | :helped => if @is_untouched(wall) { :untouched } else { :begun }
  }
}

// The job's next untouched wall, going round from the last to the first.
pub fn Progress.fresh_after(self, open: WallId) -> WallId? {
  claim if result is some(fresh) {
    fresh.job == open.job and fresh != open and @is_untouched(fresh)
  }

  // No untouched wall is passed over.
  claim every number: WallNumber {
    if number != open.number and @is_untouched(WallId { ..open, number }) {
      result is some(fresh) and steps_on(open.number, fresh.number) <= steps_on(open.number, number)
    }
  }

  for number in open.number + 1..=wall_count {
    if @is_untouched(WallId { ..open, number }) { return WallId { ..open, number } }
  }

  for number in 1..open.number {
    if @is_untouched(WallId { ..open, number }) { return WallId { ..open, number } }
  }

  none
}

spec fn steps_on(from: Int, to: Int) -> Int { (to - from).floor_mod(100) }

pub fn Progress.has_passed(self, job: Job) -> Bool {
  claim result == any number: WallNumber { @record_of(WallId { job, number }).has_passed }

  @walls.any((wall, work) => wall.job == job and work.record.has_passed)
}

pub fn Progress.unaided_count(self) -> Int {
  @walls.count((_, work) => work.record == :passed_unaided)
}
