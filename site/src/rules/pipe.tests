import ./bender { Lineup }

const ninety = Bend { mark: 7 * 16, pull: 93 }

fn stub() -> Pipe { Pipe.with_bends([ninety]) else panic("a stub can be bent") }

test "a stub is a straight, a curve and a straight" {
  var pipe = stub()
  pipe.cut(40 * 16)
  expect pipe.portions().map(portion => portion.ticks) == [70_000, 72_990, 257_010]
  expect pipe.taped_portions().map(it => inches.plain(inches.show(it)))
    == [`7"`, `7 5/16"`, `25 11/16"`]
}

test "bends in opposite directions add up, and don't cancel" {
  bends = [Bend { mark: 480, roll: 180, pull: 31 }, Bend { mark: 160, pull: 31 }]
  pipe = Pipe.with_bends(bends) else panic("an offset can be bent")
  expect pipe.total_degrees() == 60
  expect pipe.bends.map(bend => pipe.number_of(bend.mark)) == [1, 2]
}

test "a bend can be pulled further, but not back or sideways" {
  var pipe = stub()
  expect pipe.bend(ninety) fails Refusal.not_further
  expect pipe.bend(Bend { ..ninety, roll: 90, pull: 95 }) fails Refusal.set_differently
  pipe.bend(Bend { ..ninety, pull: 95 })
  expect pipe.bends.size == 1 and pipe.total_degrees() == 92
}

test "a curve needs straight pipe to be made from" {
  var pipe = stub()
  pipe.add_mark(20 * 16)
  pipe.add_mark(115 * 16)
  backward = Bend { mark: 20 * 16, lineup: Lineup { hook: :far }, pull: 93 }
  expect pipe.bend(backward) fails Refusal.overlaps
  expect pipe.bend(Bend { mark: 115 * 16, pull: 93 }) fails Refusal.runs_off_the_end
  expect pipe.bend(Bend { mark: 20 * 16, pull: 1 }) fails Refusal.too_gentle
  expect pipe.bend(Bend { mark: 50 * 16, pull: 31 }) fails Refusal.no_mark
}

test "a cut takes the marks beyond it, and spares the bends" {
  var pipe = stub()
  pipe.add_mark(60 * 16)
  expect pipe.cut(14 * 16) fails Refusal.cuts_a_bend
  pipe.cut(40 * 16)
  expect pipe.marks == [7 * 16]
  expect pipe.cut(41 * 16) fails Refusal.not_shorter
  expect pipe.add_mark(41 * 16) fails Refusal.off_the_pipe
  expect pipe.add_mark(7 * 16) fails Refusal.already_marked
  expect pipe.erase_mark(7 * 16) fails Refusal.mark_is_bent
}

test "a saved pipe can't have two bends at one mark" {
  before = Bend { mark: 319, lineup: Lineup { hook: :far }, pull: 31 }
  pipe = Pipe.with_bends([before, Bend { mark: 320, pull: 31 }]) else panic("both have room")
  expect json.try_decode<Pipe>(json.encode(pipe)) == pipe
  expect json.try_decode<Pipe>(json.encode(pipe).replace(`"mark":319`, `"mark":320`)) is none
}
