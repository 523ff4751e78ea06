// The eight jobs, from a first stub to a whole run, and how each one's walls are laid out.
import json { Json }
import vectors { vec3 }
import ./dice { Dice, WallNumber, wall_count }
import ./pipe { Pipe }
import ./shape { Point, Shape }
import ./spinning
import ./wall { Facing, Wall, WallBox, block, drain, endless }
import ./worked { Answer }

pub table Job    | title: Str {
  stub           | "Stub-up"
  offset         | "Offset"
  back_to_back   | "Back-to-back"
  saddle         | "Three-bend saddle"
  wide_saddle    | "Four-bend saddle"
  kick           | "Kicked 90"
  rolling_offset | "Rolling offset"
  home_run       | "The home run"
}

pub Job is Json

pub fn Job.number(self) -> Int { Int(self) + 1 }

pub fn Job.next(self) -> Job? { Job.all.get(Int(self) + 1) }

// A point that the tape measure can be hooked on.
pub data Landmark { name: Text, at: Point }

pub data Sheet {
  brief: Text,
  wall: Wall,
  landmarks: List<Landmark> = [],
  // The trade's rules of thumb, and then those rules worked through for this wall.
  method: List<Text>,
  working: List<Text>,
  // The pipe that those steps make. The debrief compares a pipe with it, but the fitting never sees
  // it.
  worked_pipe: Pipe,
}

pub fn Job.sheet(self, number: WallNumber) -> Sheet {
  var thrown = Dice(Int(self), number)
  match self {
    :stub => stub(edit thrown)
    :offset => offset(edit thrown)
    :back_to_back => back_to_back(edit thrown)
    :saddle => saddle(edit thrown)
    :wide_saddle => wide_saddle(edit thrown)
    :kick => kick(edit thrown)
    :rolling_offset => rolling_offset(edit thrown)
    :home_run => home_run(edit thrown)
  }
}

// A proof can't follow the floating point, so the compiler fits each worked answer to its wall.
const walls_whose_answer_passes = Job.all.map(job => List.filled_by(wall_count, i => {
  sheet = job.sheet(i + 1)
  sheet.worked_pipe.total_degrees() <= sheet.wall.allowance
    and spinning.first_seating(sheet.wall, Shape(sheet.worked_pipe)) is not none
}))

pub proof fn every_worked_answer_passes(job: Job, number: WallNumber) {
  claim walls_whose_answer_passes[Int(job)][number - 1]
}

// Each job throws the readings that its worked answer needs, and then where its left knockout is.
// The ranges keep everything on the wall and apart, and leave room for the bends.

fn stub(edit thrown: Dice) -> Sheet {
  across = thrown.run(36.0, 28.0, 46.0)
  down = thrown.throw(12.0, 8.0, 19.0)
  x = thrown.throw(18.0, 8.0, 62.0 - across)
  y = thrown.throw(24.0, down + 9.0, down + 13.0)
  panel_x = x + thrown.throw(13.0, 6.0, across - 19.0)
  panel_y = y - down + thrown.throw(5.0, 3.0, 6.0)
  Answer { working, worked_pipe } = worked.stub(down, across)
  Sheet {
    brief: "Drop out of the switch box and run under the panel to the outlet.",
    wall: Wall {
      left: box_at("switch box", x, y, :down),
      right: box_at("outlet box", x + across, y - down, :left),
      fixtures: [block(:panel, (panel_x, panel_x + 14.0), (panel_y, panel_y + 18.0), 4.0)],
      allowance: 120,
    },
    method: [
      `A stub is measured to the back of the pipe, which is 3/8" past its center.`,
      `This bender takes up 5". Mark 5" short of the stub, and use the arrow with the hook toward the end that you measured from.`,
      `A 90 cuts the corner, so the pipe needs to be 2" shorter than its two legs.`,
    ],
    working,
    worked_pipe,
  }
}

fn offset(edit thrown: Dice) -> Sheet {
  across = thrown.run(54.0, 42.0, 57.0)
  rise = thrown.throw(6.0, 4.5, 9.0)
  to_heater = thrown.throw(24.0, 2.0 * rise + 8.0, across - 14.0)
  x = thrown.throw(9.0, 7.0, 64.0 - across)
  y = thrown.throw(14.0, 11.0, 17.0)
  corner = vec3(x + to_heater, y + rise - 3.0, 1.0)
  Answer { working, worked_pipe } = worked.offset(rise, across, to_heater)
  Sheet {
    brief: "Step the run up to the thermostat box before it meets the heater.",
    wall: Wall {
      left: box_at("outlet box", x, y, :right),
      right: box_at("thermostat box", x + across, y + rise, :left),
      fixtures: [block(:heater, (corner.x, x + across + 5.0), (2.0, corner.y), 5.0)],
      allowance: 100,
    },
    landmarks: [Landmark { name: "corner of the heater", at: corner }],
    method: [
      "An offset is two equal bends in opposite directions, so roll the pipe 180° between them.",
      "At 30°, the marks go twice the rise apart. At 45°, they go 1.4 times the rise apart.",
      `The run shrinks, so add 1/4" of pipe for each inch of rise at 30°, or 3/8" at 45°.`,
    ],
    working,
    worked_pipe,
  }
}

fn back_to_back(edit thrown: Dice) -> Sheet {
  across = thrown.run(40.0, 32.0, 50.0)
  up_to_window = thrown.throw(13.0, 10.0, 17.0)
  up = thrown.throw(4.0, 1.0, 6.0)
  x = thrown.throw(16.0, 8.0, 64.0 - across)
  y = thrown.throw(16.0, 13.0, 17.0)
  margin = thrown.throw(6.0, 4.5, 7.0)
  corner = vec3(x + margin, y + up_to_window, 1.0)
  Answer { working, worked_pipe } = worked.back_to_back(up, across, up_to_window)
  Sheet {
    brief: "Go up, over the window and back down, in one piece.",
    wall: Wall {
      left: box_at("outlet box", x, y, :up),
      right: box_at("switch box", x + across, y + up, :up),
      fixtures: [block(:window, (corner.x, x + across - margin), (y - 6.0, corner.y), 2.0)],
      allowance: 200,
    },
    landmarks: [Landmark { name: "top of the window", at: corner }],
    method: [
      "Bend the first 90 as a stub, tall enough to clear what it crosses.",
      `From the back of that 90, mark the outside width, which is 3/4" more than center to center.`,
      "Put the star on that mark, with the hook toward the far end. There's nothing to deduct.",
    ],
    working,
    worked_pipe,
  }
}

fn saddle(edit thrown: Dice) -> Sheet {
  across = thrown.run(54.0, 42.0, 58.0)
  to_drain = thrown.throw(24.0, 16.0, across - 16.0)
  out = thrown.throw(2.25, 1.5, 3.25)
  x = thrown.throw(9.0, 6.0, 66.0 - across)
  y = thrown.throw(20.0, 14.0, 26.0)
  face = vec3(x + to_drain, y, 1.0 + out)
  Answer { working, worked_pipe } = worked.saddle(across, to_drain, out)
  Sheet {
    brief: "Hop over the drain, and come back to the wall in line.",
    wall: Wall {
      left: box_at("outlet box", x, y, :right),
      right: box_at("junction box", x + across, y, :left),
      fixtures: [drain(face)],
      allowance: 130,
    },
    landmarks: [Landmark { name: "face of the drain", at: face }],
    method: [
      `Rise 3/4" more than the obstacle. Mark its center, plus 3/16" for each inch of rise, and bend about 45° there on the notch.`,
      "The outer marks go 2 1/2 times the rise to each side. Roll 180°, and bend half as much at each, on the arrow, with the hook toward the center.",
      `Add 3/8" of pipe for each inch of rise.`,
    ],
    working,
    worked_pipe,
  }
}

fn wide_saddle(edit thrown: Dice) -> Sheet {
  across = thrown.run(60.0, 46.0, 62.0)
  width = thrown.throw(10.0, 8.0, 13.0)
  to_duct = thrown.throw(24.0, 16.0, across - width - 16.0)
  out = thrown.throw(3.0, 2.0, 4.5)
  x = thrown.throw(6.0, 5.0, 67.0 - across)
  y = thrown.throw(20.0, 14.0, 26.0)
  edge = vec3(x + to_duct, y, 1.0 + out)
  Answer { working, worked_pipe } = worked.wide_saddle(across, to_duct, width, out)
  Sheet {
    brief: "Climb out over the duct, run across its face, and come back in.",
    wall: Wall {
      left: box_at("switch box", x, y, :right),
      right: box_at("junction box", x + across, y, :left),
      fixtures: [block(:duct, (edge.x, edge.x + width), (0.0, endless), edge.z)],
      allowance: 200,
    },
    landmarks: [
      Landmark { name: "left edge of the duct", at: edge },
      Landmark { name: "right edge of the duct", at: edge + shape.x_axis * width },
    ],
    method: [
      "This is two offsets that face each other: out, level, in, level.",
      "The two middle bends share a roll, and the outer two are 180° from it.",
      `Leave about 2" to spare on each side, and allow for the shrink of both offsets.`,
    ],
    working,
    worked_pipe,
  }
}

fn kick(edit thrown: Dice) -> Sheet {
  across = thrown.run(40.0, 32.0, 48.0)
  down = thrown.throw(18.0, 12.0, 20.0)
  out = thrown.throw(5.0, 3.5, 7.0)
  x = thrown.throw(16.0, 8.0, 59.0 - across)
  y = thrown.throw(30.0, down + 11.0, down + 13.0)
  edge = vec3(x + across - thrown.throw(4.0, 3.0, 6.0), y - down + 10.0, out)
  Answer { working, worked_pipe } = worked.kick(down, across, out)
  Sheet {
    brief: "Drop and turn, and kick out to the box on the face of the column.",
    wall: Wall {
      left: box_at("switch box", x, y, :down),
      right: box_at("outlet box", x + across, y - down, :left, out: 1.0 + out),
      fixtures: [block(:column, (edge.x, edge.x + 14.0), (0.0, endless), out)],
      allowance: 140,
    },
    landmarks: [Landmark { name: "edge of the column", at: edge }],
    method: [
      "Bend the stub first. A kick is one small bend after it, a quarter roll away.",
      `At 30°, the middle of the kick goes twice its depth from the center of the stub. The arrow goes 1 1/4" before that.`,
      "A quarter roll one way kicks out from the wall, and the other way kicks into it.",
    ],
    working,
    worked_pipe,
  }
}

fn rolling_offset(edit thrown: Dice) -> Sheet {
  across = thrown.run(51.0, 42.0, 57.0)
  up = thrown.throw(8.0, 5.0, 9.0)
  out = thrown.throw(6.0, 3.5, 7.0)
  to_column = across - thrown.throw(14.0, 8.0, 14.0)
  x = thrown.throw(9.0, 6.0, 63.0 - across)
  y = thrown.throw(14.0, 12.0, 20.0)
  edge = vec3(x + to_column, y, out)
  Answer { working, worked_pipe } = worked.rolling_offset(up, across, out, to_column)
  Sheet {
    brief: "Move up and out at once. There's only allowance for one offset.",
    wall: Wall {
      left: box_at("outlet box", x, y, :right),
      right: box_at("switch box", x + across, y + up, :left, out: 1.0 + out),
      fixtures: [block(:column, (edge.x, x + across + 8.0), (0.0, endless), out)],
      allowance: 95,
    },
    landmarks: [Landmark { name: "edge of the column", at: edge }],
    method: [
      "Bend a plain offset, and spin it in the connector until it meets the other box.",
      "Its true rise is the diagonal: the square root of up² + out².",
      `At 45°, the marks go 1.4 times that apart, and each inch of it needs 3/8" more pipe.`,
    ],
    working,
    worked_pipe,
  }
}

fn home_run(edit thrown: Dice) -> Sheet {
  across = thrown.run(52.0, 46.0, 61.0)
  down_to_panel = thrown.throw(12.0, 9.0, 15.0)
  down = thrown.throw(4.0, 1.0, 6.0)
  to_drain = thrown.throw(26.0, 19.0, across - 25.0)
  out = thrown.throw(2.25, 1.5, 3.25)
  x = thrown.throw(10.0, 5.0, 67.0 - across)
  y = thrown.throw(30.0, down_to_panel + 14.0, down_to_panel + 18.0)
  corner = vec3(x + thrown.throw(33.0, to_drain + 7.0, across - 17.0), y - down_to_panel, 1.0)
  face = vec3(x + to_drain, corner.y - 4.0, 1.0 + out)
  Answer { working, worked_pipe } = worked.home_run(down, across, down_to_panel, to_drain, out)
  Sheet {
    brief: "Go down, over the drain, under the panel and up again, with no couplings.",
    wall: Wall {
      left: box_at("junction box", x, y, :down),
      right: box_at("switch box", x + across, y - down, :down),
      fixtures: [
        drain(face),
        block(:panel, (corner.x, corner.x + 12.0), (corner.y, corner.y + 18.0), 4.0),
      ],
      allowance: 360,
    },
    landmarks: [
      Landmark { name: "face of the drain", at: face },
      Landmark { name: "bottom of the panel", at: corner },
    ],
    method: [
      "This is a back-to-back with a three-bend saddle in it, a quarter roll from the 90s.",
      "Measure from the back of the first 90, and add all of the saddle's shrink before you mark the second.",
    ],
    working,
    worked_pipe,
  }
}

fn box_at(name: Str, x: F64, y: F64, facing: Facing, out: F64 = 1.0) -> WallBox {
  WallBox { name, knockout: vec3(x, y, out), facing }
}
