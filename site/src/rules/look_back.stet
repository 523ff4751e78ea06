// The example: a look back at how the wall before the open one was worked.
import ./progress { Progress, WallId }
import ./tape { Reading, Span }

pub fn wall_before(open: WallId) -> WallId? {
  claim (result is none) == (open.number == 1)
  claim if result is some(before) { before.job == open.job and before.number + 1 == open.number }

  if open.number == 1 { return none }
  WallId { ..open, number: open.number - 1 }
}

pub data Example { reading: Reading, working: List<Text>? }

// A wall that can still be passed unaided keeps its numbers to itself. They'd be help there, and
// nothing that's done on the open wall may change another's record.
pub fn example_of(wall: WallId, saved: Progress) -> Example {
  claim (result.working is none) == (saved.record_of(wall) == :clean)
  claim if result.working is some(steps) { steps == wall.job.sheet(wall.number).working }

  sheet = wall.job.sheet(wall.number)
  Example {
    reading: tape.measure(sheet, Span { from: 0, to: 1 }) else panic("a wall has two boxes"),
    working: if saved.record_of(wall) == :clean { none } else { sheet.working },
  }
}
