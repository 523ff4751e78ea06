// The eight jobs, from a first stub to a whole run.
import json { Json }
import vectors { vec3 }
import ./pipe { Pipe }
import ./shape { Point, Shape }
import ./spinning
import ./wall { Facing, Wall, WallBox, block, drain, endless }
import ./worked { Answer }

pub table Job    | title: Str {
  stub           | "Stub-up"
  offset         | "Offset"
  back_to_back   | "Back-to-back"
  saddle         | "Three-bend saddle"
  wide_saddle    | "Four-bend saddle"
  kick           | "Kicked 90"
  rolling_offset | "Rolling offset"
  home_run       | "The home run"
}

pub Job is Json

pub fn Job.number(self) -> Int { Int(self) + 1 }

pub fn Job.next(self) -> Job? { Job.all.get(Int(self) + 1) }

// A point that the tape measure can be hooked on.
pub data Landmark { name: Text, at: Point }

pub data Sheet {
  brief: Text,
  wall: Wall,
  landmarks: List<Landmark> = [],
  // The trade's rules of thumb, and then those rules worked through for this wall.
  method: List<Text>,
  working: List<Text>,
  // The worked answer's pipe. The debrief compares a pipe with it, but the fitting never sees it.
  example: Pipe,
}

pub fn Job.sheet(self) -> Sheet {
  match self {
    :stub => stub()
    :offset => offset()
    :back_to_back => back_to_back()
    :saddle => saddle()
    :wide_saddle => wide_saddle()
    :kick => kick()
    :rolling_offset => rolling_offset()
    :home_run => home_run()
  }
}

// A proof can't follow the floating point, so the compiler fits each worked answer to its wall.
const jobs_whose_answer_passes = Job.all.filter(job => {
  sheet = job.sheet()
  sheet.example.total_degrees() <= sheet.wall.allowance
    and spinning.find_seating(sheet.wall, Shape(sheet.example)) is not none
})

pub proof fn every_worked_answer_passes(job: Job) { claim jobs_whose_answer_passes.has(job) }

fn stub() -> Sheet {
  Answer { working, example } = worked.stub(12.0, 36.0)
  Sheet {
    brief: "Drop out of the switch box and run under the panel to the outlet.",
    wall: Wall {
      left: box_at("switch box", 18.0, 24.0, :down),
      right: box_at("outlet box", 54.0, 12.0, :left),
      fixtures: [block(:panel, (31.0, 45.0), (17.0, 35.0), 4.0)],
      allowance: 120,
    },
    method: [
      `A stub is measured to the back of the pipe, which is 3/8" past its center.`,
      `This bender takes up 5". Mark 5" short of the stub, and use the arrow with the hook toward the end that you measured from.`,
      `A 90 cuts the corner, so the pipe needs to be 2" shorter than its two legs.`,
    ],
    working,
    example,
  }
}

fn offset() -> Sheet {
  Answer { working, example } = worked.offset(6.0, 54.0, 24.0)
  Sheet {
    brief: "Step the run up to the thermostat box before it meets the heater.",
    wall: Wall {
      left: box_at("outlet box", 9.0, 14.0, :right),
      right: box_at("thermostat box", 63.0, 20.0, :left),
      fixtures: [block(:heater, (33.0, 68.0), (2.0, 17.0), 5.0)],
      allowance: 100,
    },
    landmarks: [Landmark { name: "corner of the heater", at: vec3(33.0, 17.0, 1.0) }],
    method: [
      "An offset is two equal bends in opposite directions, so roll the pipe 180° between them.",
      "At 30°, the marks go twice the rise apart. At 45°, they go 1.4 times the rise apart.",
      `The run shrinks, so add 1/4" of pipe for each inch of rise at 30°, or 3/8" at 45°.`,
    ],
    working,
    example,
  }
}

fn back_to_back() -> Sheet {
  Answer { working, example } = worked.back_to_back(4.0, 40.0, 13.0)
  Sheet {
    brief: "Go up, over the window and back down, in one piece.",
    wall: Wall {
      left: box_at("outlet box", 16.0, 16.0, :up),
      right: box_at("switch box", 56.0, 20.0, :up),
      fixtures: [block(:window, (22.0, 50.0), (10.0, 29.0), 2.0)],
      allowance: 200,
    },
    landmarks: [Landmark { name: "top of the window", at: vec3(22.0, 29.0, 1.0) }],
    method: [
      "Bend the first 90 as a stub, tall enough to clear what it crosses.",
      `From the back of that 90, mark the outside width, which is 3/4" more than center to center.`,
      "Put the star on that mark, with the hook toward the far end. There's nothing to deduct.",
    ],
    working,
    example,
  }
}

fn saddle() -> Sheet {
  Answer { working, example } = worked.saddle(54.0, 24.0, 2.25)
  Sheet {
    brief: "Hop over the drain, and come back to the wall in line.",
    wall: Wall {
      left: box_at("outlet box", 9.0, 20.0, :right),
      right: box_at("junction box", 63.0, 20.0, :left),
      fixtures: [drain(33.0)],
      allowance: 130,
    },
    landmarks: [Landmark { name: "face of the drain", at: vec3(33.0, 20.0, 3.25) }],
    method: [
      `Rise 3/4" more than the obstacle. Mark its center, plus 3/16" for each inch of rise, and bend about 45° there on the notch.`,
      "The outer marks go 2 1/2 times the rise to each side. Roll 180°, and bend half as much at each, on the arrow, with the hook toward the center.",
      `Add 3/8" of pipe for each inch of rise.`,
    ],
    working,
    example,
  }
}

fn wide_saddle() -> Sheet {
  Answer { working, example } = worked.wide_saddle(60.0, 24.0, 10.0, 3.0)
  Sheet {
    brief: "Climb out over the duct, run across its face, and come back in.",
    wall: Wall {
      left: box_at("switch box", 6.0, 20.0, :right),
      right: box_at("junction box", 66.0, 20.0, :left),
      fixtures: [block(:duct, (30.0, 40.0), (0.0, endless), 4.0)],
      allowance: 200,
    },
    landmarks: [
      Landmark { name: "left edge of the duct", at: vec3(30.0, 20.0, 4.0) },
      Landmark { name: "right edge of the duct", at: vec3(40.0, 20.0, 4.0) },
    ],
    method: [
      "This is two offsets that face each other: out, level, in, level.",
      "The two middle bends share a roll, and the outer two are 180° from it.",
      `Leave about 2" to spare on each side, and allow for the shrink of both offsets.`,
    ],
    working,
    example,
  }
}

fn kick() -> Sheet {
  Answer { working, example } = worked.kick(18.0, 40.0, 5.0)
  Sheet {
    brief: "Drop and turn, and kick out to the box on the face of the column.",
    wall: Wall {
      left: box_at("switch box", 16.0, 30.0, :down),
      right: box_at("outlet box", 56.0, 12.0, :left, out: 6.0),
      fixtures: [block(:column, (52.0, 66.0), (0.0, endless), 5.0)],
      allowance: 140,
    },
    landmarks: [Landmark { name: "edge of the column", at: vec3(52.0, 22.0, 5.0) }],
    method: [
      "Bend the stub first. A kick is one small bend after it, a quarter roll away.",
      `At 30°, the middle of the kick goes twice its depth from the center of the stub. The arrow goes 1 1/4" before that.`,
      "A quarter roll one way kicks out from the wall, and the other way kicks into it.",
    ],
    working,
    example,
  }
}

fn rolling_offset() -> Sheet {
  Answer { working, example } = worked.rolling_offset(8.0, 51.0, 6.0, 37.0)
  Sheet {
    brief: "Move up and out at once. There's only allowance for one offset.",
    wall: Wall {
      left: box_at("outlet box", 9.0, 14.0, :right),
      right: box_at("switch box", 60.0, 22.0, :left, out: 7.0),
      fixtures: [block(:column, (46.0, 68.0), (0.0, endless), 6.0)],
      allowance: 95,
    },
    landmarks: [Landmark { name: "edge of the column", at: vec3(46.0, 14.0, 6.0) }],
    method: [
      "Bend a plain offset, and spin it in the connector until it meets the other box.",
      "Its true rise is the diagonal: the square root of up² + out².",
      `At 45°, the marks go 1.4 times that apart, and each inch of it needs 3/8" more pipe.`,
    ],
    working,
    example,
  }
}

fn home_run() -> Sheet {
  Answer { working, example } = worked.home_run(4.0, 52.0, 12.0, 26.0, 2.25)
  Sheet {
    brief: "Go down, over the drain, under the panel and up again, with no couplings.",
    wall: Wall {
      left: box_at("junction box", 10.0, 30.0, :down),
      right: box_at("switch box", 62.0, 26.0, :down),
      fixtures: [drain(36.0), block(:panel, (43.0, 55.0), (18.0, 36.0), 4.0)],
      allowance: 360,
    },
    landmarks: [
      Landmark { name: "face of the drain", at: vec3(36.0, 14.0, 3.25) },
      Landmark { name: "bottom of the panel", at: vec3(43.0, 18.0, 1.0) },
    ],
    method: [
      "This is a back-to-back with a three-bend saddle in it, a quarter roll from the 90s.",
      "Measure from the back of the first 90, and add all of the saddle's shrink before you mark the second.",
    ],
    working,
    example,
  }
}

fn box_at(name: Str, x: F64, y: F64, facing: Facing, out: F64 = 1.0) -> WallBox {
  WallBox { name, knockout: vec3(x, y, out), facing }
}
