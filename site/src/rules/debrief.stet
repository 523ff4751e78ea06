// Names the first mark or bend that's responsible for a failed fitting. That's the first, from
// the red end, that the nearest passing pipe changes.
import ./bender { Bend }
import ./inches { Sixteenths }
import ./likeness
import ./pipe { Pipe }

pub type Slip = mark | lineup | roll | angle

pub type Fault =
  | wrong(slip: Slip, made: Bend, wanted: Bend)
  | extra(made: Bend)
  | missing(wanted: Bend)
  | cut(wanted: Sixteenths)

pub fn Fault.blamed(self) -> Bend? {
  match self {
    :wrong(_, made, _) | :extra(made) => made
    :missing(_) | :cut(_) => none
  }
}

pub fn first_fault(made: Pipe, repaired: Pipe) -> Fault {
  spec dropped = made.bends.filter(bend => not repaired.bends.has(bend))
  spec added = repaired.bends.filter(bend => not made.bends.has(bend))
  spec is_one_swap = dropped.size == 1 and added.size == 1

  // If the repair only swaps one bend for another, that's the one blamed, wherever it moves to.
  claim if is_one_swap {
    result is :wrong(_, bend, wanted) and bend == dropped[0] and wanted == added[0]
  }

  // Any other that's blamed is on the pipe, and the repair changes it but keeps all before it.
  claim if not is_one_swap and result.blamed() is some(bend) {
    any i in 0..made.bends.size {
      made.bends[i] == bend
        and repaired.bends.get(i) != bend
        and every earlier in 0..i { repaired.bends.get(earlier) == made.bends[earlier] }
    }
  }

  claim (result is :cut(_)) == (made.bends == repaired.bends)

  // What's asked for is the repair's, and the slip that's named is the first thing that differs.
  claim if result is :cut(length) { length == repaired.length }
  claim if result is :missing(wanted) { repaired.bends.has(wanted) }
  claim if result is :wrong(slip, bend, wanted) {
    repaired.bends.has(wanted) and differs_in(slip, bend, wanted) and every other: Slip {
      Int(other) >= Int(slip) or not differs_in(other, bend, wanted)
    }
  }

  // Nobody is blamed for a bend that the repair keeps, or asked for one that they've already made.
  claim if result.blamed() is some(bend) { made.bends.has(bend) and not repaired.bends.has(bend) }
  claim if result is :wrong(_, _, wanted) | :missing(wanted) { not made.bends.has(wanted) }

  // A missing bend is only named if it comes before every bend that has to change.
  claim if result is :missing(wanted) {
    every bend in made.bends { repaired.bends.has(bend) or wanted.end() <= bend.start() }
  }

  // A pipe that's short of bends isn't told to move one back to fill the gap, if the repair has a
  // nearer place for it. Nor is one with too many told to move a stray, if another bend is nearer.
  claim if result is :wrong(_, bend, wanted) and not is_one_swap {
    (made.bends.size >= repaired.bends.size
        or wanted.end() > bend.start()
        or every other in added { apart(bend, wanted) <= apart(bend, other) })
      and (made.bends.size <= repaired.bends.size
        or every other in dropped { apart(bend, wanted) <= apart(other, wanted) })
  }

  // A bend is wrong if the repair has a new one in its place, unless there are bends to spare and
  // another is nearer to that. Otherwise it's extra.
  claim every i, bend in made.bends {
    if not is_one_swap and result.blamed() == bend {
      if repaired.bends.get(i) is some(new)
          and not made.bends.has(new)
          and (made.bends.size <= repaired.bends.size
            or every other in dropped { apart(bend, new) <= apart(other, new) }) {
        result is :wrong(_, _, wanted) and wanted == new
      } else {
        result is :extra(_)
      }
    }
  }

  if likeness.lone_swap(made.bends, repaired.bends) is some((bend, wanted)) {
    return :wrong(first_slip(bend, wanted), bend, wanted)
  }

  shared = likeness.shared_count(made.bends, repaired.bends)
  match (made.bends.get(shared), repaired.bends.get(shared)) {
    (none, none) => :cut(repaired.length)
    (none, some(wanted)) => :missing(wanted)
    (some(bend), some(wanted)) if was_skipped(made, repaired, bend, wanted) => :missing(wanted)
    (some(bend), some(wanted)) if not is_stray(made, repaired, bend, wanted) =>
      :wrong(first_slip(bend, wanted), bend, wanted)
    (some(bend), _) => :extra(bend)
  }
}

// Whether `bend` was meant as a later bend of the repair than `wanted`.
fn was_skipped(made: Pipe, repaired: Pipe, bend: Bend, wanted: Bend) -> Bool {
  if repaired.bends.has(bend) { return true }
  if made.bends.size >= repaired.bends.size or wanted.end() > bend.start() { return false }
  repaired.bends.any(other => not made.bends.has(other) and is_nearer(bend, other, wanted))
}

// Whether it's a later bend than `bend` that was meant as `wanted`.
fn is_stray(made: Pipe, repaired: Pipe, bend: Bend, wanted: Bend) -> Bool {
  if made.bends.has(wanted) { return true }
  if made.bends.size <= repaired.bends.size { return false }
  made.bends.any(other => not repaired.bends.has(other) and is_nearer(wanted, other, bend))
}

fn is_nearer(target: Bend, this: Bend, that: Bend) -> Bool {
  (this.mark - target.mark).abs() < (that.mark - target.mark).abs()
}

// These are in the order that they're done at the bench.
fn first_slip(made: Bend, wanted: Bend) -> Slip {
  if made.mark != wanted.mark { return :mark }
  if made.lineup != wanted.lineup { return :lineup }
  if made.roll != wanted.roll { :roll } else { :angle }
}

spec fn apart(one: Bend, other: Bend) -> Int { max(one.mark - other.mark, other.mark - one.mark) }

spec fn differs_in(slip: Slip, made: Bend, wanted: Bend) -> Bool {
  match slip {
    :mark => made.mark != wanted.mark
    :lineup => made.lineup != wanted.lineup
    :roll => made.roll != wanted.roll
    :angle => made.pull != wanted.pull
  }
}
