// Measuring the wall, and measuring along a pipe.
import json { Json }
import vectors { vec3 }
import ./bender
import ./inches
import ./jobs { Landmark, Sheet }
import ./pipe { Pipe }
import ./shape { Point }

// The two knockouts, and then the job's other landmarks.
pub fn landmarks(sheet: Sheet) -> List<Landmark> {
  boxes = [sheet.wall.left, sheet.wall.right]
  boxes.map(box => Landmark { name: box.name, at: box.knockout }) + sheet.landmarks
}

// The positions of two landmarks in that list.
pub data Span { from: Size, to: Size }
pub Span is Json

pub fn Span.has_same_ends(self, other: Span) -> Bool {
  self == other or (@from == other.to and @to == other.from)
}

// A tape is held level, plumb or square to the wall, so a reading has up to three legs.
pub data Leg { from: Point, to: Point, text: Text }
pub data Reading { title: Text, legs: List<Leg> }

pub fn measure(sheet: Sheet, span: Span) -> Reading? {
  all = landmarks(sheet)
  (from, to) = (try all.get(span.from), try all.get(span.to))

  // The tape runs at the depth of the point that stands further out, so it stays in the open.
  depth = max(from.at.z, to.at.z)
  start = vec3(from.at.x, from.at.y, depth)
  corner = vec3(from.at.x, to.at.y, depth)
  finish = vec3(to.at.x, to.at.y, depth)
  legs = [
    leg(start, corner, if to.at.y > from.at.y { "up" } else { "down" }),
    leg(corner, finish, "across"),
    leg(from.at, start, "out"),
    leg(finish, to.at, "in"),
  ]
  Reading { title: "{from.name} to {to.name}", legs: legs.filter(it => it.from != it.to) }
}

fn leg(from: Point, to: Point, direction: Str) -> Leg {
  Leg { from, to, text: "{inches.show(inches.to_sixteenths((to - from).length()))} {direction}" }
}

pub fn Reading.summary(self) -> Text { @legs.map(it => it.text).join(", ") }

// A place on a pipe to measure from, in sixteenths from the red end.
pub data Origin { name: Text, at: Int }

pub const red_end = Origin { name: "the red end", at: 0 }

pub fn origins(pipe: Pipe) -> List<Origin> {
  var found: List<Origin> = [red_end]
  for mark in pipe.marks.sorted() {
    number = pipe.number_of(mark)
    found.push(Origin { name: "mark {number}", at: mark })

    // A tape that's hooked behind a stub reads one take-up where the curve ends.
    if pipe.bend_at(mark) is some(bend) and bend.degrees() >= 85 {
      back = inches.nearest_sixteenth(bend.end() - bender.take_up)
      found.push(Origin { name: "back of bend {number}", at: back })
    }
  }

  found
}
