import ./helpers { bend, length, piece }

test "a new stick can give a longer pipe, which the saw can't" {
  bends = [bend("7 3/8", 93)]
  (short, cut) = (piece(bends, cut: "44"), length("46"))
  expect sawn(short, cut) is none and sawn(short, short.length) is none
  expect on_new_stick(short, cut) == piece(bends, cut: "46")
  expect on_new_stick(short, inches.stick_length) == piece(bends)
  expect on_new_stick(short, each(-1, length("14 5/8"), inches.stick_length + 1)) is none
}
