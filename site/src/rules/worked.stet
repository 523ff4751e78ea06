// The worked answers: each job's rules of thumb, worked through from what the tape reads.
//
// Every figure here is in inches, and is a whole number of sixteenths, which an F64 holds exactly.
// A product or a root is rounded before it's used, so someone with a pencil gets the same numbers.
//
// The bender may have been left any way, so each bend is given its symbol, its hook and its roll.
import ./bender { Bend, Lineup, Roll }
import ./inches { to_sixteenths }
import ./pipe { Pipe }

// The words, and the pipe that they describe.
pub data Answer { working: List<Text>, worked_pipe: Pipe }

pub fn stub(down: F64, across: F64) -> Answer {
  first = stub_of(down)
  cut = down + across - gain
  Answer {
    working: [
      "The stub is {show(down)} + 3/8\". Take off 5\", and mark {show(first.mark)}.",
      "Arrow on the mark, hook toward the red end, rolled to 0°. Pull to 93° to keep 90°.",
      "Cut to {show(down)} + {show(across)} - 2\" = {show(cut)}.",
    ],
    worked_pipe: bent_and_cut([bend(first.mark, 90)], cut),
  }
}

pub fn offset(rise: F64, across: F64, to_heater: F64) -> Answer {
  second = to_heater - 3.0
  first = second - 2.0 * rise
  cut = across + rounded(rise / 4.0)
  Answer {
    working: [
      "The heater is {show(to_heater)} away, so finish the rise 3\" sooner, at {show(second)}. The first mark is 2 × {show(rise)} before that, at {show(first)}.",
      "Arrow on each mark, hook toward the red end, and pull to 31°. Roll to 0° for the first, and to 180° for the second.",
      "Cut to {show(across)} + {count(rise)} × 1/4\" = {show(cut)}.",
    ],
    worked_pipe: bent_and_cut([bend(first, 30), bend(second, 30, roll: 180)], cut),
  }
}

pub fn back_to_back(up: F64, across: F64, up_to_window: F64) -> Answer {
  height = up_to_window + 3.0
  first = stub_of(height)
  width = across + 0.75
  second = first.back + width
  last_leg = height - up
  cut = height + across + last_leg - 2.0 * gain
  Answer {
    working: [
      "The window is {show(up_to_window)} up, so cross 3\" higher, at {show(height)}. Mark {first.sum}, and pull to 93° on the arrow, hook toward the red end, rolled to 0°.",
      "Mark {show(across)} + 3/4\" = {show(width)} from the back of the 90, which is {show(second)} from the red end. Star, hook toward the far end, roll to 0°, and pull to 93°.",
      "The last leg is {show(height)} - {show(up)} = {show(last_leg)}. Cut to {show(height)} + {show(across)} + {show(last_leg)} - 2 × 2\" = {show(cut)}.",
    ],
    worked_pipe: bent_and_cut([bend(first.mark, 90), bend(second, 90, lineup: on_star)], cut),
  }
}

pub fn saddle(across: F64, to_drain: F64, out: F64) -> Answer {
  hop = saddle_over(out)
  center = to_drain + hop.shift
  cut = across + hop.shrink
  Answer {
    working: [
      "Rise {hop.sum}. The center is {show(to_drain)} + {count(hop.rise)} × 3/16\" = {show(center)}. Pull to 48° on the notch, hook toward the red end, rolled to 0°.",
      "Mark 2 1/2 × {show(hop.rise)} = {show(hop.spread)} to each side. Roll to 180° and pull to 24° on the arrow: {hop.outer_marks(center)}.",
      "Cut to {show(across)} + {count(hop.rise)} × 3/8\" = {show(cut)}.",
    ],
    worked_pipe: bent_and_cut(hop.bends(center, roll: 0), cut),
  }
}

pub fn wide_saddle(across: F64, to_duct: F64, width: F64, out: F64) -> Answer {
  rise = out + 1.0
  slope = 2.0 * rise
  second = to_duct - 2.0
  third = second + width + 2.0 * 2.0
  (first, fourth) = (second - slope, third + slope)
  shrink = rounded(rise / 4.0)
  cut = across + 2.0 * shrink
  Answer {
    working: [
      "The duct is {show(to_duct)} away and stands {show(out)} out, so rise 1\" more, which is {show(rise)}. Mark 2\" short of it, at {show(second)}, and 2 × {show(rise)} = {show(slope)} before that, at {show(first)}.",
      "Cross {show(width)} + 2 × 2\" to {show(third)}, and go {show(slope)} more to {show(fourth)}.",
      "Pull each to 31° on the arrow, hook toward the red end, rolled to 0°, 180°, 180° and 0°.",
      "Each offset shrinks {count(rise)} × 1/4\" = {show(shrink)}. Cut to {show(across)} + 2 × {show(shrink)} = {show(cut)}.",
    ],
    worked_pipe: bent_and_cut(
      [bend(first, 30), bend(second, 30, roll: 180), bend(third, 30, roll: 180), bend(fourth, 30)],
      cut,
    ),
  }
}

pub fn kick(down: F64, across: F64, out: F64) -> Answer {
  first = stub_of(down)
  from_back = half_a_pipe + 2.0 * out - 1.25
  second = first.back + from_back
  cut = down + across - gain + rounded(out / 4.0)
  Answer {
    working: [
      "Mark {first.sum}, and pull to 93° on the arrow, hook toward the red end, rolled to 0°.",
      "From the back of the 90, mark 3/8\" + 2 × {show(out)} - 1 1/4\" = {show(from_back)}, which is {show(second)} from the red end. Roll to 90° and pull to 31° on the arrow, hook toward the red end.",
      "Cut to {show(down)} + {show(across)} - 2\" + {count(out)} × 1/4\" = {show(cut)}.",
    ],
    worked_pipe: bent_and_cut([bend(first.mark, 90), bend(second, 30, roll: 90)], cut),
  }
}

pub fn rolling_offset(up: F64, across: F64, out: F64, to_column: F64) -> Answer {
  rise = rounded((up * up + out * out).sqrt())
  slope = rounded(1.4 * rise)
  second = to_column - 7.0
  first = second - slope
  cut = across + rounded(rise * 3.0 / 8.0)
  Answer {
    working: [
      "{show(up)} up and {show(out)} out make a true rise of {show(rise)}.",
      "The column is {show(to_column)} away, so finish the rise 7\" sooner, at {show(second)}. The first mark is 1.4 × {show(rise)} = {show(slope)} before that, at {show(first)}.",
      "Pull each to 47° on the arrow, hook toward the red end. Roll to 0° for the first, and to 180° for the second.",
      "Cut to {show(across)} + {count(rise)} × 3/8\" = {show(cut)}.",
    ],
    worked_pipe: bent_and_cut([bend(first, 45), bend(second, 45, roll: 180)], cut),
  }
}

pub fn home_run(down: F64, across: F64, down_to_panel: F64, to_drain: F64, out: F64) -> Answer {
  drop = down_to_panel + 4.0
  (first, hop) = (stub_of(drop), saddle_over(out))
  center = first.back + half_a_pipe + to_drain + hop.shift
  last = first.back + across + 0.75 + hop.shrink
  last_leg = drop - down
  cut = drop + across + last_leg - 2.0 * gain + hop.shrink
  Answer {
    working: [
      "The panel's bottom is {show(down_to_panel)} down, so drop 4\" more, to {show(drop)}. Mark {first.sum}, and pull to 93° on the arrow, hook toward the red end, rolled to 0°.",
      "Rise {hop.sum}. The saddle's center is 3/8\" + {show(to_drain)} + {count(hop.rise)} × 3/16\" from the back of the 90, at {show(center)}. Notch, hook toward the red end, roll to 90°, 48°.",
      "Mark 2 1/2 × {show(hop.rise)} = {show(hop.spread)} to each side. Roll to 270° and pull to 24° on the arrow: {hop.outer_marks(center)}.",
      "The saddle shrinks {count(hop.rise)} × 3/8\" = {show(hop.shrink)}. Mark {show(across)} + 3/4\" + {show(hop.shrink)} from the back of the 90, at {show(last)}. Star, hook toward the far end, roll to 0°, 93°.",
      "The last leg is {show(drop)} - {show(down)} = {show(last_leg)}. Cut to {show(drop)} + {show(across)} + {show(last_leg)} - 2 × 2\" + {show(hop.shrink)} = {show(cut)}.",
    ],
    worked_pipe: bent_and_cut(
      [bend(first.mark, 90)] + hop.bends(center, roll: 90) + [bend(last, 90, lineup: on_star)],
      cut,
    ),
  }
}

const half_a_pipe = 0.375

// How much shorter a pipe with a 90 in it is than its two legs.
const gain = 2.0

// A first 90. `back` is where the bench's tape starts when it's hooked behind it.
type Stub { mark: F64, back: F64, sum: Text }

fn stub_of(height: F64) -> Stub {
  mark = height + half_a_pipe - 5.0
  Stub {
    mark,
    back: rounded(inches.from_ticks(bend(mark, 90).end() - bender.take_up)),
    sum: "{show(height)} + 3/8\" - 5\" = {show(mark)}",
  }
}

// A three-bend saddle. Its center mark is `shift` past the obstacle's, and `spread` from the
// others.
type Saddle { rise: F64, shift: F64, spread: F64, shrink: F64, sum: Text }

fn saddle_over(out: F64) -> Saddle {
  rise = out + 0.75
  Saddle {
    rise,
    shift: rounded(rise * 3.0 / 16.0),
    spread: rounded(rise * 2.5),
    shrink: rounded(rise * 3.0 / 8.0),
    sum: "{show(out)} + 3/4\" = {show(rise)}",
  }
}

fn Saddle.outer_marks(self, center: F64) -> Text {
  "at {show(center - @spread)} with the hook toward the far end, and at {show(center + @spread)} toward the red end"
}

fn Saddle.bends(self, center: F64, roll: Roll) -> List<Bend> {
  [
    bend(center - @spread, 23, roll: roll + 180, lineup: hook_to_far_end),
    bend(center, 46, roll: roll, lineup: on_notch),
    bend(center + @spread, 23, roll: roll + 180),
  ]
}

// To the nearest sixteenth, with halves going up.
fn rounded(figure: F64) -> F64 { (figure * 16.0 + 0.5).floor() / 16.0 }

fn show(figure: F64) -> Text { inches.show(to_sixteenths(figure)) }

// A number of inches, for a rule that adds so much for each.
fn count(figure: F64) -> Text { show(figure).replace("\"", "") }

const hook_to_far_end = Lineup { hook: :far }
const on_notch = Lineup { symbol: :notch }
const on_star = Lineup { symbol: :star, hook: :far }

fn bend(mark: F64, degrees: Int, roll: Roll = 0, lineup: Lineup = Lineup {}) -> Bend {
  Bend { mark: to_sixteenths(mark), lineup, roll, pull: bender.pull_for(degrees) }
}

fn bent_and_cut(bends: [Bend], cut: F64) -> Pipe {
  var pipe = Pipe.with_bends(bends) else panic("a worked pipe can't be bent")
  pipe.cut(to_sixteenths(cut)) catch _ { panic("a worked pipe can't be cut") }
  pipe
}
