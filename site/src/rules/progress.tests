import ./helpers { bend, piece }

pub fn nothing_saved() -> Progress { Progress {} }

// With only four walls, drawn steps often fall on the same one.
type Place = Int where 0 <= it < 4

fn wall_at(place: Place) -> WallId {
  WallId {
    job: if place < 2 { :stub } else { :kick },
    number: if place % 2 == 0 { 1 } else { 100 },
  }
}

test "each wall's work follows from just its own entries, also after a save" (
  history: List<(Place, Entry)>,
) {
  var progress = Progress {}
  for (place, entry) in history { progress.enter(wall_at(place), entry) }
  progress = json.decode_saved<Progress>(json.encode(progress))

  var unaided = 0
  for place in 0..4 {
    own = history.filter(it => it.0 == place).map(it => it.1)
    work = progress.work_on(wall_at(place))
    is_unaided = own.first_where(entry => entry is :help | :pass) == Entry.pass
    if is_unaided { unaided += 1 }
    expect (work.record == :passed_unaided) == is_unaided
    expect work.record.has_passed == own.has(:pass)
    expect (own.last_where(entry => entry is :pipe(_)) else Entry.pipe(Pipe())) is :pipe(last)
      and work.pipe == last
    expect work.spans.all(span => own.has(:reading(span)))
  }

  expect progress.unaided_count() == unaided
  expect progress.has_passed(:kick) == history.any(it => it.0 >= 2 and it.1 == :pass)
}

test "old work is wall 1's and has had help, even where its pipe was scrapped" {
  stub = piece([bend("7 3/8", 93)], cut: "46")
  var earlier = Logbook { scrapped: 2 }
  earlier.jobs[:stub] = logbook.Work { pipe: stub, has_passed: true }
  earlier.jobs[:kick] = logbook.Work {}
  progress = Progress(earlier)
  expect progress.work_on(wall_at(0)) == Work { pipe: stub, record: :passed }
  expect progress.work_on(wall_at(1)) == Work {}
  expect progress.work_on(wall_at(2)) == Work { record: :helped }
  expect progress.scrapped == 2 and progress.unaided_count() == 0
}

test "a wall is untouched until it has a reading, a mark, a cut, help or a pass" {
  var marked = Pipe(), progress = Progress {}
  marked.add_mark(16)
  progress.enter(wall_at(0), :pipe(Pipe()))
  expect progress.fresh_after(wall_at(1)) == wall_at(0)
  progress.enter(
    wall_at(0),
    each(
      Entry.reading(Span { from: 0, to: 1 }),
      Entry.pipe(marked),
      Entry.pipe(piece([], cut: "60")),
      Entry.help,
      Entry.pass,
    ),
  )
  expect progress.fresh_after(wall_at(1)) == WallId { job: :stub, number: 2 }
}
