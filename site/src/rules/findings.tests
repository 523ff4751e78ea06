import random
import vectors { vec3 }
import ./fitting { Arrival, Seating }
import ./helpers { bend, piece }
import ./jobs { Job }
import ./trial { Collision }
import ./wall { Side }

// What's said on the stub-up's wall, whose switch box faces down and whose outlet box faces left.
fn said(side: Side, gap: Point, skew: F64 = 0.0, collisions: List<Collision> = []) -> List<Text> {
  tried = Trial {
    seating: Seating { end: :red, side, spin: 0 },
    arrival: Arrival { at: Point.zero(), gap, skew },
    collisions,
    is_within_allowance: true,
    debrief: none,
  }

  of(tried, Job.stub.sheet(1).wall, Pipe()).map(finding => finding.text)
}

test "a miss names the box that the pipe isn't seated in, and each way that it's off" {
  expect said(:left, vec3(1.0, 2.0, 3.0))[0]
    == `Misses the outlet box: 1" too long, 2" too high, 3" too far out.`
  expect said(:right, vec3(-1.0, -2.0, -3.0))[0]
    == `Misses the switch box: 2" short, 1" too far left, 3" too far in.`
}

test "a skew that's just too much isn't shown as one that's allowed" {
  expect said(:left, Point.zero(), skew: 5.001)[0] == "Misses the outlet box: 6° out of square."
}

test "a gap that's just too much isn't shown as one that's allowed" {
  (sheet, made) = (Job.stub.sheet(1), piece([bend("7 3/8", 93)], cut: "45 1/2"))
  expect of(trial.run(sheet, made), sheet.wall, made)[0].text
    == `Misses the outlet box by just over 1/2": 1/2" short.`
}

test "the words for a narrow miss in any direction come to over half an inch" (
  side: Side,
  seed: u64,
) {
  var rng = random.new(seed)
  way = vec3(rng.float() - 0.5, rng.float() - 0.5, rng.float() - 0.5).normalize_or_zero()
  gap = 0.501 + rng.float() / 8.0
  (verdict, some(figures)) = said(side, way * gap)[0].cut(':') else panic("a miss has figures")
  lengths = figures.split(',').list().map(figure => helpers.length(figure.cut('"').0))
  is_plainly_over = lengths.sum(sixteenths => Int(sixteenths).pow(2)) > 8 * 8
  expect verdict.ends_with(`by just over 1/2"`) == not is_plainly_over
}

test "a pipe that reaches is told how near it came" {
  expect said(:left, vec3(0.15, 0.2, 0.0))[0] == `Reaches both boxes, 1/4" from dead on.`
}

test "collisions are told in order from the red end" {
  hits: List<Collision> = [
    Collision { kind: :panel, distance: 30.6 },
    Collision { kind: :wall, distance: 8.2 },
  ]
  expect said(:left, Point.zero(), collisions: hits)[1]
    == `Hits the wall about 8" and the panel about 31" from the red end.`
}
