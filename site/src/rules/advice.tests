import ./debrief
import ./fitting { Seating }
import ./helpers { bend, piece }
import ./repair { Repair }

// All that's said of these bends, when the repaired pipe is the offset's worked answer.
fn said(bends: [Bend], cut: Str = "55 1/2") -> List<Text> {
  made = piece(bends, cut: cut)
  repaired = piece([bend("9", 31), bend("21", 31, roll: 180)], cut: "55 1/2")
  nearest = Repair { pipe: repaired, seating: Seating { end: :red, side: :left, spin: 0 } }
  fault = debrief.first_fault(made, repaired)
  advice = of(Debrief { fault, repair: nearest, remedy: :new_stick, is_turned_round: false }, made)
  ([advice.headline] + advice.details).map(inches.plain)
}

const more = "That isn't the only change, so check the table for the rest."
const on_notch = Lineup { symbol: :notch, hook: :far }

test "a mark is said to be too close or too far" {
  expect said([bend("9", 31), bend("19 3/4", 31, roll: 180)])
    == [`Mark 2 is 1 1/4" too close to the red end.`, `You marked 19 3/4", and 21" works.`]

  // Five inches is the take-up, but that's only asked about for a stub.
  expect said([bend("14", 31), bend("21", 31, roll: 180)])
    == [`Mark 1 is 5" too far from the red end.`, `You marked 14", and 9" works.`]
}

test "a wrong lineup is told beside the right one" {
  expect said([bend("9", 31, lineup: on_notch), bend("21", 31, roll: 180)]) == [
    "Mark 1 was lined up wrong.",
    "You used the notch with the hook to the far end. It needs the arrow with the hook to the red end.",
  ]
}

test "a bend is over by the degrees that it kept, and not those that were pulled" {
  expect said([bend("9", 31), bend("21", 47, roll: 180)]) == [
    "Bend 2 is 15° over.",
    "You pulled to 47°, and it sprang back to 45°. Pull to 31° to keep 30°.",
  ]
}

test "an extra bend is named by its mark" {
  expect said([bend("9", 31), bend("15", 10), bend("21", 31, roll: 180)])
    == ["Bend 2 shouldn't be there.", `Leave the pipe straight at 15".`]
}

test "a second slip in the same bend isn't passed over" {
  first = each(
    bend("8", 31, lineup: on_notch),
    bend("9", 31, roll: 5, lineup: on_notch),
    bend("9", 33, roll: 5),
  )
  expect said([first, bend("21", 31, roll: 180)]).last() == more
}

test "a straight stick is told of its first bend, the rest and the cut" {
  expect said([], cut: "60") == [
    "Nothing is bent yet.",
    `The run needs 30° at 9".`,
    more,
    `Cut to 55 1/2", which is 4 1/2" shorter than this piece.`,
  ]
}
