// Bends that might put a failed pipe right, in the order that repair.stet tries them. Nothing here
// looks at the wall, so most of what's proposed won't pass.
import ./bender { Bend, Lineup }
import ./inches { Sixteenths }
import ./likeness
import ./pipe { Pipe }

// An angle within this many degrees of the worked pipe's was meant to be that angle.
const near_angle = 10

// A stick with these bends pulled to the worked pipe's angles, if all of theirs are near those.
pub fn angles_put_back(bends: List<Bend>, worked_pipe: Pipe) -> Pipe? {
  if bends.size != worked_pipe.bends.size { return none }
  for plan in both_ways(worked_pipe) {
    errors = List.filled_by(bends.size, i => bends[i].degrees() - plan[i].degrees())
    if errors.all(error => error.abs() <= near_angle) {
      return Pipe.with_bends(List.filled_by(bends.size, i => Bend {
        ..bends[i],
        pull: plan[i].pull,
      }))
    }
  }

  none
}

// The worked pipe, from either box and at any turn, if only one slip keeps these bends from being
// it.
pub fn one_slip_undone(bends: List<Bend>, worked_pipe: Pipe) -> List<List<Bend>> {
  var proposals = List<List<Bend>>()
  for plan in both_ways(worked_pipe) {
    // Any one roll may be the slip, and a mark can slip past its neighbors.
    turns = bends.flat_map(bend => plan.map(planned => (bend.roll - planned.roll).floor_mod(360)))
    for turn in Set.of(turns) {
      turned = rolled(plan, turn)
      (made, planned) = likeness.lone_swap(bends, turned) else continue
      if is_one_slip(made, planned) { proposals.push(turned) }
    }
  }

  // A stub has no other bend to show which box it was measured from, so a nearer mark may be right.
  if not proposals.is_empty() and bends is [only] {
    for moved in nearby_marks(only) { proposals.push([moved]) }
  }

  proposals
}

fn is_one_slip(made: Bend, planned: Bend) -> Bool {
  planned == Bend { ..made, mark: planned.mark }
    or planned == Bend { ..made, lineup: planned.lineup }
    or planned == Bend { ..made, roll: planned.roll }
    or planned == Bend { ..made, pull: planned.pull }
}

// All of these bends, with those of the worked pipe's that are still to come. Bends are made in any
// order, so each stands for the planned one that's nearest to it.
pub fn completions(bends: List<Bend>, worked_pipe: Pipe) -> List<List<Bend>> {
  if bends.is_empty() or bends.size >= worked_pipe.bends.size { return [] }
  both_ways(worked_pipe).map(plan => {
    done = bends.map(bend => {
      plan.min_by(planned => (planned.mark - bend.mark).abs()) else panic("a plan has bends")
    })

    rest = rolled(plan.filter(planned => not done.has(planned)), bends[0].roll - done[0].roll)
    bends + slid(rest, inches.nearest_sixteenth(bends[0].start() - done[0].start()))
  })
}

// A lone bend of any angle may be half of an offset, whose other half is equal and opposite.
pub fn finished_offsets(bends: List<Bend>, worked_pipe: Pipe) -> List<List<Bend>> {
  [opposite] = rolled(bends, 180) else return []
  List.filled_by(worked_pipe.length, mark => bends + [Bend { ..opposite, mark }])
}

// Every way to leave out one bend, or to change one thing about it.
pub fn single_changes(bends: List<Bend>, worked_pipe: Pipe) -> List<List<Bend>> {
  var proposals = List<List<Bend>>()
  for i, bend in bends {
    var others = copy bends
    _ = others.remove(i)
    for changed in variations(bend, worked_pipe.bends.get(i)?.lineup) {
      proposals.push(others + [changed])
    }

    proposals.push(others)
  }

  proposals
}

fn variations(bend: Bend, usual_lineup: Lineup?) -> List<Bend> {
  var changed = List<Bend>()
  if usual_lineup is some(lineup) { changed.push(Bend { ..bend, lineup }) }
  for degrees in 1..=97 {
    changed.push(Bend { ..bend, pull: bender.pull_for(degrees) })
  }

  for roll in 0..360 by bender.roll_step { changed.push(Bend { ..bend, roll }) }
  changed + nearby_marks(bend)
}

// The same bends, moved along together until they're centered where the worked pipe's are.
pub fn slides(bends: List<Bend>, worked_pipe: Pipe) -> List<List<Bend>> {
  if bends.is_empty() { return [] }
  shifts =
    both_ways(worked_pipe).map(plan => inches.nearest_sixteenth(middle(plan) - middle(bends)))
  shifts.sorted_by(shift => shift.abs()).map(shift => slid(bends, shift))
}

fn middle(bends: [Bend]) -> Int { (bends[0].start() + bends[bends.size - 1].end()) / 2 }

// The first few bends that were made, followed by the rest of the worked pipe's. Those that keep
// the most come first, and the last is the worked pipe itself.
pub fn grafts(bends: List<Bend>, worked_pipe: Pipe) -> List<List<Bend>> {
  first_start = bends.first()?.start() else worked_pipe.bends[0].start()
  plans = both_ways(worked_pipe).sorted_by(plan => (plan[0].start() - first_start).abs())
  var proposals = List<List<Bend>>()
  for kept in reverse 0..=min(bends.size, worked_pipe.bends.size) {
    for plan in plans {
      // The rest can be spaced from the next bend that was made, from the last that's kept, or
      // from the red end.
      anchors = [kept, kept - 1].filter(i => 0 <= i < min(bends.size, plan.size))
      for shift in anchors.map(
        i => Bend { ..bends[i], pull: plan[i].pull }.start() - plan[i].start()
      ) + [0] {
        if graft(bends, kept, plan, shift) is some(grafted) { proposals.push(grafted) }
      }
    }
  }

  proposals + [worked_pipe.bends]
}

fn graft(bends: [Bend], kept: Int, plan: [Bend], shift: Int) -> List<Bend>? {
  turn = (bends.first()?.roll else plan[0].roll) - plan[0].roll
  var grafted: List<Bend> = bends[..kept]
  for i in kept..plan.size {
    mark = try Sixteenths.of(plan[i].mark + inches.nearest_sixteenth(shift))
    planned = Bend { ..plan[i], mark, roll: (plan[i].roll + turn).floor_mod(360) }
    grafted.push(
      if bends.get(i) is some(made) { try in_the_manner_of(made, planned) } else { planned }
    )
  }

  grafted
}

// A mark that's this close to the plan's isn't worth blaming.
const close_enough = 3

// The planned curve, with as much as possible kept from the way that the real one was set up.
fn in_the_manner_of(made: Bend, planned: Bend) -> Bend? {
  if (made.mark - planned.mark).abs() <= close_enough { return Bend { ..planned, mark: made.mark } }
  alike = Bend { ..planned, mark: made.mark, lineup: made.lineup }
  move = inches.nearest_sixteenth(planned.start() - alike.start())
  if move.abs() <= close_enough { return alike }
  Bend { ..alike, mark: try Sixteenths.of(made.mark + move) }
}

const furthest_move = 10 * 16

fn nearby_marks(bend: Bend) -> List<Bend> {
  var moved = List<Bend>()
  for move in -furthest_move..=furthest_move {
    if Sixteenths.of(bend.mark + move) is some(mark) { moved.push(Bend { ..bend, mark }) }
  }

  moved
}

// The worked pipe, and the same shape as it would be bent by someone who began at the other box.
fn both_ways(worked_pipe: Pipe) -> List<List<Bend>> {
  backward = worked_pipe.bends.reversed().map(bend => Bend {
    ..bend,
    mark: worked_pipe.length - bend.mark,
    lineup: Lineup { ..bend.lineup, hook: if bend.lineup.hook == :red { :far } else { :red } },
    roll: (360 - bend.roll) % 360,
  })

  [worked_pipe.bends, backward]
}

fn rolled(bends: [Bend], turn: Int) -> List<Bend> {
  bends.map(bend => Bend { ..bend, roll: (bend.roll + turn).floor_mod(360) })
}

// A bend whose mark would leave the stick is dropped.
fn slid(bends: [Bend], shift: Int) -> List<Bend> {
  bends.filter_map(bend => Sixteenths.of(bend.mark + shift).map(mark => Bend { ..bend, mark }))
}
