// Looks for the passing pipe that's most like a failed one. Most of this file only proposes lists
// of bends. The fitting has the last word on each, in `verify`.
import ./bender { Bend, Lineup }
import ./fitting { Seating }
import ./inches { Sixteenths }
import ./jobs { Sheet }
import ./pipe { Pipe }
import ./shape { Shape }
import ./spinning
import ./wall { Side, Wall }

pub data Repair { pipe: Pipe, seating: Seating }

pub fn Repair.works_on(self, wall: Wall) -> Bool {
  @pipe.total_degrees() <= wall.allowance and fitting.fits(wall, Shape(@pipe), @seating)
}

// Putting a slip back to the job's example comes before making up for it somewhere else, and so
// does finishing a pipe that's only begun. For any other pipe, smaller changes are tried first, and
// only the last resort swaps its bends for the example's.
pub fn nearest(sheet: Sheet, pipe: Pipe) -> Repair? {
  claim if result is some(repair) { repair.works_on(sheet.wall) }
  claim if fitting.passes(sheet.wall, sheet.example) { result is not none }

  best_of(sheet.wall, pipe, [pipe.bends])
    else cut_to_suit(sheet.wall, pipe, angles_put_back(pipe.bends, sheet.example))
    else best_of(sheet.wall, pipe, one_slip_undone(pipe.bends, sheet.example))
    else best_of(sheet.wall, pipe, completions(pipe.bends, sheet.example))
    else best_of(sheet.wall, pipe, finished_offsets(pipe.bends, sheet.example))
    else best_of(sheet.wall, pipe, single_changes(pipe.bends, sheet.example))
    else first_of(sheet.wall, pipe, slides(pipe.bends, sheet.example))
    else first_of(sheet.wall, pipe, grafts(pipe.bends, sheet.example))
    else as_worked(sheet)
}

// The example just as it is. Aiming can miss a pipe that passes, but the fitting can't.
fn as_worked(sheet: Sheet) -> Repair? {
  if sheet.example.total_degrees() > sheet.wall.allowance { return none }
  seating = try fitting.find_seating(sheet.wall, Shape(sheet.example))
  Repair { pipe: sheet.example, seating }
}

// A proposal that has been bent, cut to suit, and held with its red end in one box.
type Candidate { pipe: Pipe, seating: Seating, arrival: fitting.Arrival }

fn candidates(wall: Wall, bends: [Bend]) -> List<Candidate> {
  stick = Pipe.with_bends(bends) else return []
  Side.all.filter_map(side => aim(wall, stick, side))
}

// Cuts the stick and spins it to end as near the other box as it can, if that's near enough.
fn aim(wall: Wall, stick: Pipe, side: Side) -> Candidate? {
  (from, to) = wall.boxes_from(side)
  target = from.exit().inverse().times(to.exit())
  end = Shape(stick).far_end

  // Where the knockouts are parallel, every spin gives the same heading, so go by position.
  is_parallel = shape.heading(target).x.abs() > 0.5
  (have, want) = if is_parallel {
    (end.at, target.at)
  } else {
    (shape.heading(end), -shape.heading(target))
  }

  degrees = (want.z.atan2(want.y) - have.z.atan2(have.y)).to_degrees()
  steps = (degrees * F64(fitting.spins_per_degree)).round().to_int_clamped()
  seating = Seating { end: :red, side, spin: steps.floor_mod(fitting.spin_count) }

  spun = shape.turned(shape.x_axis, degrees).times(end)
  excess = inches.to_sixteenths((spun.at - target.at).dot(shape.heading(spun)))
  pipe = try cut_to(stick, inches.stick_length - excess)
  arrival = fitting.arrival(wall, Shape(pipe), seating)
  if arrival.reaches() { Candidate { pipe, seating, arrival } } else { none }
}

fn cut_to(stick: Pipe, length: Int) -> Pipe? {
  var pipe = try Pipe.with_bends(stick.bends)
  if length != pipe.length {
    pipe.cut(try Sixteenths.of(length)) catch _ { return none }
  }

  pipe
}

// Keeps the length that the pipe was really cut to, if that works too.
fn verify(wall: Wall, made: Pipe, candidate: Candidate) -> Repair? {
  claim if result is some(repair) { repair.works_on(wall) }

  for length in [made.length, candidate.pipe.length] {
    pipe = cut_to(candidate.pipe, length) else continue
    for spin in spins_to_try(candidate) {
      repair = Repair { pipe, seating: Seating { ..candidate.seating, spin } }
      if repair.works_on(wall) { return repair }
    }
  }

  none
}

// A saddle ends on the line that it starts on, so aiming it says nothing about its spin.
fn spins_to_try(candidate: Candidate) -> List<fitting.Spin> {
  end = Shape(candidate.pipe).far_end.at
  if end.y.hypot(end.z) > fitting.max_gap { return [candidate.seating.spin] }
  roll = candidate.pipe.bends.first()?.roll else 0
  [0, 90, 180, 270].map(turn => (roll + turn) % 360 * fitting.spins_per_degree)
}

fn first_verified(wall: Wall, made: Pipe, found: [Candidate]) -> Repair? {
  claim if result is some(repair) { repair.works_on(wall) }

  for candidate in found {
    if verify(wall, made, candidate) is some(repair) { return repair }
  }

  none
}

fn first_of(wall: Wall, made: Pipe, proposals: [List<Bend>]) -> Repair? {
  first_verified(wall, made, proposals.flat_map(bends => candidates(wall, bends)))
}

// Aiming misses a pipe that only just fits, so this goes on to try every length, held every way.
fn cut_to_suit(wall: Wall, made: Pipe, proposal: Pipe?) -> Repair? {
  claim if result is some(repair) { repair.works_on(wall) }

  stick = try proposal
  if first_of(wall, made, [stick.bends]) is some(repair) { return repair }
  for length in spanning_lengths(wall, stick).sorted_by(it => (it - made.length).abs()) {
    pipe = cut_to(stick, length) else continue
    seating = spinning.find_seating(wall, Shape(pipe)) else continue
    repair = Repair { pipe, seating }
    if repair.works_on(wall) { return repair }
  }

  none
}

// The lengths that leave the stick's ends as far apart as the knockouts, give or take the gap.
pub fn spanning_lengths(wall: Wall, stick: Pipe) -> List<Int> {
  span = (wall.right.knockout - wall.left.knockout).length()
  bent = Shape(stick)
  var lengths = List<Int>()
  for length in 1..=stick.length {
    end = bent.point_at(inches.from_ticks(inches.to_ticks(length)))
    if (end.length() - span).abs() <= fitting.max_gap { lengths.push(length) }
  }

  lengths
}

// A change that makes the pipe land true has found the mistake, while one that scrapes in has only
// made up for it. Of two that are as true, the later is taken, since all before it was sound.
fn best_of(wall: Wall, made: Pipe, proposals: [List<Bend>]) -> Repair? {
  var found = proposals.flat_map(bends => candidates(wall, bends))
  found.sort_by(candidate => {
    hundredths = (candidate.arrival.gap.length() * 100.0).to_int_clamped()
    skew = candidate.arrival.skew.round().to_int_clamped()
    moved = (made.bends.sum(bend => bend.mark) - candidate.pipe.bends.sum(bend => bend.mark)).abs()
    (
      skew,
      hundredths / 25,
      moved > 0,
      -shared_count(made.bends, candidate.pipe.bends),
      hundredths,
      moved,
    )
  })

  first_verified(wall, made, found)
}

// How many bends from the red end are the same in both.
pub fn shared_count(these: [Bend], those: [Bend]) -> Int {
  claim 0 <= result <= min(these.size, those.size)
  claim every i in 0..result { these[i] == those[i] }
  claim if result < min(these.size, those.size) { these[result] != those[result] }

  var count = 0
  while count < min(these.size, those.size) and these[count] == those[count] { count += 1 }
  count
}

// The bend of each list that the other lacks, if they have all the rest in common.
pub fn lone_swap(these: [Bend], those: [Bend]) -> (Bend, Bend)? {
  [this] = these.filter(bend => not those.has(bend)) else return none
  [that] = those.filter(bend => not these.has(bend)) else return none
  (this, that)
}

// Every way to leave out one bend, or to change one thing about it.
fn single_changes(bends: List<Bend>, example: Pipe) -> List<List<Bend>> {
  var proposals = List<List<Bend>>()
  for i, bend in bends {
    var others = copy bends
    _ = others.remove(i)
    for changed in variations(bend, example.bends.get(i)?.lineup) {
      proposals.push(others + [changed])
    }

    proposals.push(others)
  }

  proposals
}

fn variations(bend: Bend, usual_lineup: Lineup?) -> List<Bend> {
  var changed = List<Bend>()
  if usual_lineup is some(lineup) { changed.push(Bend { ..bend, lineup }) }
  for degrees in 1..=97 {
    changed.push(Bend { ..bend, pull: bender.pull_for(degrees) })
  }

  for roll in 0..360 by bender.roll_step { changed.push(Bend { ..bend, roll }) }
  changed + nearby_marks(bend)
}

const furthest_move = 10 * 16

fn nearby_marks(bend: Bend) -> List<Bend> {
  var moved = List<Bend>()
  for move in -furthest_move..=furthest_move {
    if Sixteenths.of(bend.mark + move) is some(mark) { moved.push(Bend { ..bend, mark }) }
  }

  moved
}

// The example, and the same shape as it would be bent by someone who began at the other box.
fn both_ways(example: Pipe) -> List<List<Bend>> {
  backward = example.bends.reversed().map(bend => Bend {
    ..bend,
    mark: example.length - bend.mark,
    lineup: Lineup { ..bend.lineup, hook: if bend.lineup.hook == :red { :far } else { :red } },
    roll: (360 - bend.roll) % 360,
  })

  [example.bends, backward]
}

fn rolled(bends: [Bend], turn: Int) -> List<Bend> {
  bends.map(bend => Bend { ..bend, roll: (bend.roll + turn).floor_mod(360) })
}

// A bend whose mark would leave the stick is dropped.
fn slid(bends: [Bend], shift: Int) -> List<Bend> {
  bends.filter_map(bend => Sixteenths.of(bend.mark + shift).map(mark => Bend { ..bend, mark }))
}

// An angle within this many degrees of the example's was meant to be that angle.
const near_angle = 10

// A stick with these bends pulled to the example's angles, if all of theirs are near those.
fn angles_put_back(bends: List<Bend>, example: Pipe) -> Pipe? {
  if bends.size != example.bends.size { return none }
  for plan in both_ways(example) {
    errors = List.filled_by(bends.size, i => bends[i].degrees() - plan[i].degrees())
    if errors.all(error => error.abs() <= near_angle) {
      return Pipe.with_bends(List.filled_by(bends.size, i => Bend {
        ..bends[i],
        pull: plan[i].pull,
      }))
    }
  }

  none
}

// The example, from either box and at any turn, if only one slip keeps these bends from being it.
fn one_slip_undone(bends: List<Bend>, example: Pipe) -> List<List<Bend>> {
  var proposals = List<List<Bend>>()
  for plan in both_ways(example) {
    // Any one roll may be the slip, and a mark can slip past its neighbors.
    turns = bends.flat_map(bend => plan.map(planned => (bend.roll - planned.roll).floor_mod(360)))
    for turn in Set.of(turns) {
      turned = rolled(plan, turn)
      (made, planned) = lone_swap(bends, turned) else continue
      if is_one_slip(made, planned) { proposals.push(turned) }
    }
  }

  // A stub has no other bend to show which box it was measured from, so a nearer mark may be right.
  if not proposals.is_empty() and bends is [only] {
    for moved in nearby_marks(only) { proposals.push([moved]) }
  }

  proposals
}

fn is_one_slip(made: Bend, planned: Bend) -> Bool {
  planned == Bend { ..made, mark: planned.mark }
    or planned == Bend { ..made, lineup: planned.lineup }
    or planned == Bend { ..made, roll: planned.roll }
    or planned == Bend { ..made, pull: planned.pull }
}

// All of these bends, with those of the example's that are still to come. Bends are made in any
// order, so each stands for the planned one that's nearest to it.
fn completions(bends: List<Bend>, example: Pipe) -> List<List<Bend>> {
  if bends.is_empty() or bends.size >= example.bends.size { return [] }
  both_ways(example).map(plan => {
    done = bends.map(bend => {
      plan.min_by(planned => (planned.mark - bend.mark).abs()) else panic("a plan has bends")
    })

    rest = rolled(plan.filter(planned => not done.has(planned)), bends[0].roll - done[0].roll)
    bends + slid(rest, inches.nearest_sixteenth(bends[0].start() - done[0].start()))
  })
}

// A lone bend of any angle may be half of an offset, whose other half is equal and opposite.
fn finished_offsets(bends: List<Bend>, example: Pipe) -> List<List<Bend>> {
  [opposite] = rolled(bends, 180) else return []
  List.filled_by(example.length, mark => bends + [Bend { ..opposite, mark }])
}

// The same bends, moved along together until they're centered where the example's are.
fn slides(bends: List<Bend>, example: Pipe) -> List<List<Bend>> {
  if bends.is_empty() { return [] }
  shifts = both_ways(example).map(plan => inches.nearest_sixteenth(middle(plan) - middle(bends)))
  shifts.sorted_by(shift => shift.abs()).map(shift => slid(bends, shift))
}

fn middle(bends: [Bend]) -> Int { (bends[0].start() + bends[bends.size - 1].end()) / 2 }

// The first few bends that were made, followed by the rest of the example's. Those that keep the
// most come first, and the last is the example itself.
fn grafts(bends: List<Bend>, example: Pipe) -> List<List<Bend>> {
  first_start = bends.first()?.start() else example.bends[0].start()
  plans = both_ways(example).sorted_by(plan => (plan[0].start() - first_start).abs())
  var proposals = List<List<Bend>>()
  for kept in reverse 0..=min(bends.size, example.bends.size) {
    for plan in plans {
      // The rest can be spaced from the next bend that was made, from the last that's kept, or
      // from the red end.
      anchors = [kept, kept - 1].filter(i => 0 <= i < min(bends.size, plan.size))
      for shift in anchors.map(
        i => Bend { ..bends[i], pull: plan[i].pull }.start() - plan[i].start()
      ) + [0] {
        if graft(bends, kept, plan, shift) is some(grafted) { proposals.push(grafted) }
      }
    }
  }

  proposals + [example.bends]
}

fn graft(bends: [Bend], kept: Int, plan: [Bend], shift: Int) -> List<Bend>? {
  turn = (bends.first()?.roll else plan[0].roll) - plan[0].roll
  var grafted: List<Bend> = bends[..kept]
  for i in kept..plan.size {
    mark = try Sixteenths.of(plan[i].mark + inches.nearest_sixteenth(shift))
    planned = Bend { ..plan[i], mark, roll: (plan[i].roll + turn).floor_mod(360) }
    grafted.push(
      if bends.get(i) is some(made) { try in_the_manner_of(made, planned) } else { planned }
    )
  }

  grafted
}

// A mark that's this close to the plan's isn't worth blaming.
const close_enough = 3

// The planned curve, with as much as possible kept from the way that the real one was set up.
fn in_the_manner_of(made: Bend, planned: Bend) -> Bend? {
  if (made.mark - planned.mark).abs() <= close_enough { return Bend { ..planned, mark: made.mark } }
  alike = Bend { ..planned, mark: made.mark, lineup: made.lineup }
  move = inches.nearest_sixteenth(planned.start() - alike.start())
  if move.abs() <= close_enough { return alike }
  Bend { ..alike, mark: try Sixteenths.of(made.mark + move) }
}
