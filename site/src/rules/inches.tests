expect show(0) == `0"`
expect show(6) == `3/8"`
expect show(118) == "7\u{a0}3/8\""
expect show(-17) == "1\u{a0}1/16\""
expect show(stick_length) == `120"`

expect unbroken(`Mark 12 3/8" + 3/8", or 2 1/2 times 5 and/or 6.`)
  == "Mark 12\u{a0}3/8\" + 3/8\", or 2\u{a0}1/2 times 5 and/or 6."

expect nearest_sixteenth(312) == 0
expect nearest_sixteenth(313) == 1

test "a length can be written in any of the usual ways" {
  expect parse(each("7 3/8", "7-3/8", ` 7  3/8" `, "7.375", "7.4")) == 118
}

test "what isn't a length on a stick is refused" {
  expect parse(each("", "abc", "-3", "-3/8", "7 3", "1/0", "73/8", "12 - 3/8", "121", "1e99"))
    is none
}

test "every length reads back as it's shown" (length: Sixteenths) {
  expect parse(show(length)) == length
}
