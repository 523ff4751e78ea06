const picture = Patch { x: 0, y: 0, width: 300, height: 160 }

// Words of 60 by 16 pixels that belong to one spot, and would best be just right of it.
fn tag_at(x: Int, y: Int) -> Tag {
  spot = vec2(F64(x), F64(y))
  first = Patch { x: x + 8, y: y - 8, width: 60, height: 16 }
  Tag { owner: Line { from: spot, to: spot }, first, second: Patch { ..first, x: x - 68 } }
}

test "a tag has its first place if that's free, and its second at the picture's edge" {
  (inner, outer) = (tag_at(100, 40), tag_at(280, 100))
  expect arrange([inner, none, outer], picture, [], []) == [some(inner.first), none, outer.second]
}

test "a tag keeps off the tape if it can" {
  tag = tag_at(100, 40)
  tape = Line { from: vec2(100.0, 40.0), to: vec2(200.0, 40.0) }
  expect arrange([tag], picture, [], [tape]) == [some(tag.second)]
}

test "a tag is left out if the only room is far from its line, or it's wider than the picture" {
  tag = tag_at(50, 80)
  expect arrange([tag], picture, [Patch { ..picture, width: 100 }], []) == [none]
  expect arrange([tag], Patch { ..picture, width: 59 }, [], []) == [none]
}
