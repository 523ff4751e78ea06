// The eight jobs, from a first stub to a whole run.
import json { Json }
import vectors { vec3 }
import ./bender { Bend, Lineup, Roll }
import ./inches { Sixteenths }
import ./pipe { Pipe }
import ./shape { Point, Shape }
import ./spinning
import ./wall { Facing, Wall, WallBox, block, drain, endless }

pub table Job    | title: Str {
  stub           | "Stub-up"
  offset         | "Offset"
  back_to_back   | "Back-to-back"
  saddle         | "Three-bend saddle"
  wide_saddle    | "Four-bend saddle"
  kick           | "Kicked 90"
  rolling_offset | "Rolling offset"
  home_run       | "The home run"
}

pub Job is Json

pub fn Job.number(self) -> Int { Int(self) + 1 }

pub fn Job.next(self) -> Job? { Job.all.get(Int(self) + 1) }

// A point that the tape measure can be hooked on.
pub data Landmark { name: Text, at: Point }

pub data Sheet {
  brief: Text,
  wall: Wall,
  landmarks: List<Landmark> = [],
  // The trade's rules of thumb, and then those rules worked through for this wall.
  method: List<Text>,
  working: List<Text>,
  // The worked answer's pipe. The debrief compares a pipe with it, but the fitting never sees it.
  example: Pipe,
}

pub fn Job.sheet(self) -> Sheet {
  match self {
    :stub => stub()
    :offset => offset()
    :back_to_back => back_to_back()
    :saddle => saddle()
    :wide_saddle => wide_saddle()
    :kick => kick()
    :rolling_offset => rolling_offset()
    :home_run => home_run()
  }
}

// A proof can't follow the floating point, so the compiler fits each worked answer to its wall.
const jobs_whose_answer_passes = Job.all.filter(job => {
  sheet = job.sheet()
  sheet.example.total_degrees() <= sheet.wall.allowance
    and spinning.find_seating(sheet.wall, Shape(sheet.example)) is not none
})

pub proof fn every_worked_answer_passes(job: Job) { claim jobs_whose_answer_passes.has(job) }

fn stub() -> Sheet {
  Sheet {
    brief: "Drop out of the switch box and run under the panel to the outlet.",
    wall: Wall {
      left: box_at("switch box", 18.0, 24.0, :down),
      right: box_at("outlet box", 54.0, 12.0, :left),
      fixtures: [block(:panel, (31.0, 45.0), (17.0, 35.0), 4.0)],
      allowance: 120,
    },
    method: [
      `A stub is measured to the back of the pipe, which is 3/8" past its center.`,
      `This bender takes up 5". Mark 5" short of the stub, and use the arrow with the hook toward the end that you measured from.`,
      `A 90 cuts the corner, so the pipe needs to be 2" shorter than its two legs.`,
    ],
    working: [
      `The stub is 12" + 3/8". Take off 5", and mark 7 3/8".`,
      "Arrow on the mark, hook toward the red end. Pull to 93° to keep 90°.",
      `Cut to 12" + 36" - 2" = 46".`,
    ],
    example: example([bend("7 3/8", 90)], "46"),
  }
}

fn offset() -> Sheet {
  Sheet {
    brief: "Step the run up to the thermostat box before it meets the heater.",
    wall: Wall {
      left: box_at("outlet box", 9.0, 14.0, :right),
      right: box_at("thermostat box", 63.0, 20.0, :left),
      fixtures: [block(:heater, (33.0, 68.0), (2.0, 17.0), 5.0)],
      allowance: 100,
    },
    landmarks: [Landmark { name: "corner of the heater", at: vec3(33.0, 17.0, 1.0) }],
    method: [
      "An offset is two equal bends in opposite directions, so roll the pipe 180° between them.",
      "At 30°, the marks go twice the rise apart. At 45°, they go 1.4 times the rise apart.",
      `The run shrinks, so add 1/4" of pipe for each inch of rise at 30°, or 3/8" at 45°.`,
    ],
    working: [
      `The heater is 24" away, so finish the rise at 21". The first mark is 2 × 6" before that, at 9".`,
      "Arrow on each mark, and pull to 31°. Roll to 180° for the second.",
      `Cut to 54" + 6 × 1/4" = 55 1/2".`,
    ],
    example: example([bend("9", 30), bend("21", 30, roll: 180)], "55 1/2"),
  }
}

fn back_to_back() -> Sheet {
  Sheet {
    brief: "Go up, over the window and back down, in one piece.",
    wall: Wall {
      left: box_at("outlet box", 16.0, 16.0, :up),
      right: box_at("switch box", 56.0, 20.0, :up),
      fixtures: [block(:window, (22.0, 50.0), (10.0, 29.0), 2.0)],
      allowance: 200,
    },
    landmarks: [Landmark { name: "top of the window", at: vec3(22.0, 29.0, 1.0) }],
    method: [
      "Bend the first 90 as a stub, tall enough to clear what it crosses.",
      `From the back of that 90, mark the outside width, which is 3/4" more than center to center.`,
      "Put the star on that mark, with the hook toward the far end. There's nothing to deduct.",
    ],
    working: [
      `The window is 13" up, so cross at 16". Mark 16" + 3/8" - 5" = 11 3/8", and pull to 93° on the arrow.`,
      `Mark 40 3/4" from the back of the 90, which is 54 7/16" from the red end. Star, hook toward the far end, 93°.`,
      `Cut to 16" + 40" + 12" - 2 × 2" = 64".`,
    ],
    example: example([bend("11 3/8", 90), bend("54 7/16", 90, lineup: on_star)], "64"),
  }
}

fn saddle() -> Sheet {
  Sheet {
    brief: "Hop over the drain, and come back to the wall in line.",
    wall: Wall {
      left: box_at("outlet box", 9.0, 20.0, :right),
      right: box_at("junction box", 63.0, 20.0, :left),
      fixtures: [drain(33.0)],
      allowance: 130,
    },
    landmarks: [Landmark { name: "face of the drain", at: vec3(33.0, 20.0, 3.25) }],
    method: [
      `Rise 3/4" more than the obstacle. Mark its center, plus 3/16" for each inch of rise, and bend about 45° there on the notch.`,
      "The outer marks go 2 1/2 times the rise to each side. Roll 180°, and bend half as much at each, on the arrow, with the hook toward the center.",
      `Add 3/8" of pipe for each inch of rise.`,
    ],
    working: [
      `Rise 2 1/4" + 3/4" = 3". The center is 24" + 3 × 3/16" = 24 9/16". Pull to 48° on the notch.`,
      `Mark 7 1/2" to each side. Roll to 180° and pull to 24° on the arrow: at 17 1/16" with the hook toward the far end, and at 32 1/16" toward the red end.`,
      `Cut to 54" + 3 × 3/8" = 55 1/8".`,
    ],
    example: example(
      [
        bend("17 1/16", 23, roll: 180, lineup: turned_round),
        bend("24 9/16", 46, lineup: on_notch),
        bend("32 1/16", 23, roll: 180),
      ],
      "55 1/8",
    ),
  }
}

fn wide_saddle() -> Sheet {
  Sheet {
    brief: "Climb out over the duct, run across its face, and come back in.",
    wall: Wall {
      left: box_at("switch box", 6.0, 20.0, :right),
      right: box_at("junction box", 66.0, 20.0, :left),
      fixtures: [block(:duct, (30.0, 40.0), (0.0, endless), 4.0)],
      allowance: 200,
    },
    landmarks: [
      Landmark { name: "left edge of the duct", at: vec3(30.0, 20.0, 4.0) },
      Landmark { name: "right edge of the duct", at: vec3(40.0, 20.0, 4.0) },
    ],
    method: [
      "This is two offsets that face each other: out, level, in, level.",
      "The two middle bends share a roll, and the outer two are 180° from it.",
      `Leave about 2" to spare on each side, and allow for the shrink of both offsets.`,
    ],
    working: [
      `The duct is 24" away and stands 3" out, so rise 4". Mark 22", and 8" before that, at 14".`,
      `Cross 10" + 2 × 2" to 36", and go 8" more to 44".`,
      "Pull each to 31° on the arrow, rolled to 0°, 180°, 180° and 0°.",
      `Cut to 60" + 2 × 1" = 62".`,
    ],
    example: example(
      [bend("14", 30), bend("22", 30, roll: 180), bend("36", 30, roll: 180), bend("44", 30)],
      "62",
    ),
  }
}

fn kick() -> Sheet {
  Sheet {
    brief: "Drop and turn, and kick out to the box on the face of the column.",
    wall: Wall {
      left: box_at("switch box", 16.0, 30.0, :down),
      right: box_at("outlet box", 56.0, 12.0, :left, out: 6.0),
      fixtures: [block(:column, (52.0, 66.0), (0.0, endless), 5.0)],
      allowance: 140,
    },
    landmarks: [Landmark { name: "edge of the column", at: vec3(52.0, 22.0, 5.0) }],
    method: [
      "Bend the stub first. A kick is one small bend after it, a quarter roll away.",
      `At 30°, the middle of the kick goes twice its depth from the center of the stub. The arrow goes 1 1/4" before that.`,
      "A quarter roll one way kicks out from the wall, and the other way kicks into it.",
    ],
    working: [
      `Mark 18" + 3/8" - 5" = 13 3/8", and pull to 93° on the arrow.`,
      `From the back of the 90, mark 3/8" + 2 × 5" - 1 1/4" = 9 1/8", which is 24 13/16" from the red end. Roll to 90° and pull to 31°.`,
      `Cut to 18" + 40" - 2" + 5 × 1/4" = 57 1/4".`,
    ],
    example: example([bend("13 3/8", 90), bend("24 13/16", 30, roll: 90)], "57 1/4"),
  }
}

fn rolling_offset() -> Sheet {
  Sheet {
    brief: "Move up and out at once. There's only allowance for one offset.",
    wall: Wall {
      left: box_at("outlet box", 9.0, 14.0, :right),
      right: box_at("switch box", 60.0, 22.0, :left, out: 7.0),
      fixtures: [block(:column, (46.0, 68.0), (0.0, endless), 6.0)],
      allowance: 95,
    },
    landmarks: [Landmark { name: "edge of the column", at: vec3(46.0, 14.0, 6.0) }],
    method: [
      "Bend a plain offset, and spin it in the connector until it meets the other box.",
      "Its true rise is the diagonal: the square root of up² + out².",
      `At 45°, the marks go 1.4 times that apart, and each inch of it needs 3/8" more pipe.`,
    ],
    working: [
      `8" up and 6" out make a true rise of 10". Mark 16", and 14" later, at 30".`,
      "Pull each to 47° on the arrow, and roll to 180° for the second.",
      `Cut to 51" + 10 × 3/8" = 54 3/4".`,
    ],
    example: example([bend("16", 45), bend("30", 45, roll: 180)], "54 3/4"),
  }
}

fn home_run() -> Sheet {
  Sheet {
    brief: "Go down, over the drain, under the panel and up again, with no couplings.",
    wall: Wall {
      left: box_at("junction box", 10.0, 30.0, :down),
      right: box_at("switch box", 62.0, 26.0, :down),
      fixtures: [drain(36.0), block(:panel, (43.0, 55.0), (18.0, 36.0), 4.0)],
      allowance: 360,
    },
    landmarks: [
      Landmark { name: "face of the drain", at: vec3(36.0, 14.0, 3.25) },
      Landmark { name: "bottom of the panel", at: vec3(43.0, 18.0, 1.0) },
    ],
    method: [
      "This is a back-to-back with a three-bend saddle in it, a quarter roll from the 90s.",
      "Measure from the back of the first 90, and add all of the saddle's shrink before you mark the second.",
    ],
    working: [
      `Drop 16": mark 11 3/8", and pull to 93° on the arrow.`,
      `The saddle's center is 3/8" + 26" + 9/16" from the back of the 90, at 40 5/8". Notch, roll to 90°, 48°.`,
      `Roll to 270° and pull to 24° on the arrow: at 33 1/8" with the hook toward the far end, and at 48 1/8" toward the red end.`,
      `Mark 52 3/4" + 1 1/8" from the back of the 90, at 67 9/16". Star, hook toward the far end, roll to 0°, 93°.`,
      `Cut to 16" + 52" + 12" - 2 × 2" + 1 1/8" = 77 1/8".`,
    ],
    example: example(
      [
        bend("11 3/8", 90),
        bend("33 1/8", 23, roll: 270, lineup: turned_round),
        bend("40 5/8", 46, roll: 90, lineup: on_notch),
        bend("48 1/8", 23, roll: 270),
        bend("67 9/16", 90, lineup: on_star),
      ],
      "77 1/8",
    ),
  }
}

const turned_round = Lineup { hook: :far }
const on_notch = Lineup { symbol: :notch }
const on_star = Lineup { symbol: :star, hook: :far }

fn box_at(name: Str, x: F64, y: F64, facing: Facing, out: F64 = 1.0) -> WallBox {
  WallBox { name, knockout: vec3(x, y, out), facing }
}

fn length(text: Str) -> Sixteenths { inches.parse(text) else panic("a job has a bad length") }

fn bend(mark: Str, degrees: Int, roll: Roll = 0, lineup: Lineup = Lineup {}) -> Bend {
  Bend { mark: length(mark), lineup, roll, pull: bender.pull_for(degrees) }
}

fn example(bends: [Bend], cut: Str) -> Pipe {
  var pipe = Pipe.with_bends(bends) else panic("a job's example can't be bent")
  pipe.cut(length(cut)) catch _ { panic("a job's example can't be cut") }
  pipe
}
