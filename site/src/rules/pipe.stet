// One piece of conduit, and all that can be done to it: marking, bending and cutting.
import json { Json }
import ./bender { Bend }
import ./inches { Sixteenths, to_ticks }

pub table Refusal  | reason: Str {
  off_the_pipe     | "That's past the end of the pipe."
  already_marked   | "There's a mark there already."
  no_mark          | "Pencil a mark there first."
  mark_is_bent     | "That mark has been bent. Undo the bend to erase it."
  too_gentle       | "The pipe sprang straight back. Pull further."
  not_further      | "That would leave no more bend than there is. A bend can't be pulled back, but it can be undone."
  set_differently  | "A bend can only be pulled further the way that it was started."
  runs_off_the_end | "That curve would run off the end of the pipe."
  overlaps         | "That curve would run into another bend."
  not_shorter      | "A saw can only make it shorter."
  nothing_left     | "That would leave no pipe."
  cuts_a_bend      | "Cut beyond the last bend and its mark."
}

pub type Pipe {
  pub readonly length: Sixteenths,
  pub readonly marks: List<Sixteenths>,
  pub readonly bends: List<Bend>,
}
  claim @length > 0
  // Every curve is on the pipe, and was bent at a mark.
  claim every bend in @bends {
    bend.degrees() > 0 and 0 <= bend.start() and bend.end() <= to_ticks(@length)
  }
  // allow(slow-guard): a stick only has room for so many marks.
  claim every bend in @bends { @marks.has(bend.mark) }
  // The curves are in order from the red end, and no two of them use the same piece of pipe.
  // allow(slow-guard): a stick only has room for so many bends.
  claim every later in 0..@bends.size {
    every earlier in 0..later { @bends[earlier].end() <= @bends[later].start() }
  }
  // No mark has two bends.
  // allow(slow-guard): a stick only has room for so many bends.
  claim every later in 0..@bends.size {
    every earlier in 0..later { @bends[earlier].mark != @bends[later].mark }
  }

pub Pipe is Json

// A whole, straight stick.
pub fn Pipe.new() -> Pipe { Pipe { length: inches.stick_length, marks: [], bends: [] } }

// A whole stick with these bends in it, if they can all be made.
pub fn Pipe.with_bends(bends: [Bend]) -> Pipe? {
  claim if result is some(made) {
    made.length == inches.stick_length
      and every bend in bends { made.bends.has(bend) }
      and every bend in made.bends { bends.has(bend) }
  }

  var pipe = Pipe()
  for bend in bends {
    pipe.add_mark(bend.mark) catch _ { return none }
    pipe.bend(bend) catch _ { return none }
  }

  pipe
}

pub fn Pipe.total_degrees(self) -> Int { @bends.sum(bend => bend.degrees()) }

pub fn Pipe.bend_at(self, mark: Sixteenths) -> Bend? {
  @bends.first_where(bend => bend.mark == mark)
}

// Marks are numbered from the red end, whatever order they were pencilled in.
pub fn Pipe.number_of(self, mark: Sixteenths) -> Int { @marks.count(other => other < mark) + 1 }

pub fn Pipe.add_mark(edit self, mark: Sixteenths) {
  claim if fails { identical(self, old self) } else { @marks.has(mark) }
  claim succeeds == (mark <= @length and not (old @marks).has(mark))
  claim if succeeds { @marks == old @marks + [mark] }
  claim @length == old @length and @bends == old @bends

  if mark > @length { fail Refusal.off_the_pipe }
  if @marks.has(mark) { fail Refusal.already_marked }
  @marks.push(mark)
}

pub fn Pipe.erase_mark(edit self, mark: Sixteenths) {
  claim if fails { identical(self, old self) } else { not @marks.has(mark) }
  claim succeeds == every bend in @bends { bend.mark != mark }
  claim every other in old @marks { other == mark or @marks.has(other) }
  claim @length == old @length and @bends == old @bends

  if @bends.any(bend => bend.mark == mark) { fail Refusal.mark_is_bent }
  @marks.retain(other => other != mark)
}

// Makes a new bend, or pulls further on the one that's at its mark.
pub fn Pipe.bend(edit self, bend: Bend) {
  claim if fails { identical(self, old self) } else { @bends.has(bend) }
  claim @length == old @length and @marks == old @marks
  claim every other in old @bends { other.mark == bend.mark or @bends.has(other) }

  // A bend that's pulled further isn't counted twice, and no other bend appears.
  claim if succeeds {
    every other in @bends {
      other == bend or (other.mark != bend.mark and (old @bends).has(other))
    }
  }

  // Steel can't be pulled back, so no pull wins back any of the allowance.
  claim if succeeds { @total_degrees() > old @total_degrees() }

  // Neither a first bend at a mark nor a further pull is refused if there's straight pipe for it.
  spec is_on_pipe = 0 <= bend.start() and bend.end() <= to_ticks(old @length)
  spec has_room = every other in old @bends {
    if other.mark == bend.mark {
      other.lineup == bend.lineup and other.roll == bend.roll and other.degrees() < bend.degrees()
    } else {
      other.end() <= bend.start() or bend.end() <= other.start()
    }
  }

  claim if (old @marks).has(bend.mark) and bend.pull > 1 and is_on_pipe and has_room { succeeds }

  if not @marks.has(bend.mark) { fail Refusal.no_mark }
  var others = copy @bends
  if @bends.find_where(other => other.mark == bend.mark) is some(index) {
    begun = others.remove(index)
    if begun.lineup != bend.lineup or begun.roll != bend.roll { fail Refusal.set_differently }
    if bend.degrees() <= begun.degrees() { fail Refusal.not_further }
  }

  // Taking a bend out leaves the rest in order, and each at its own mark.
  prove every later in 0..others.size {
    every earlier in 0..later {
      others[earlier].end() <= others[later].start() and others[earlier].mark != others[later].mark
    }
  }

  if bend.degrees() == 0 { fail Refusal.too_gentle }
  if bend.start() < 0 or bend.end() > to_ticks(@length) { fail Refusal.runs_off_the_end }
  next = others.find_where(other => other.end() > bend.start()) else others.size
  if next < others.size and others[next].start() < bend.end() { fail Refusal.overlaps }
  prove every i in 0..next { others[i].end() <= bend.start() }
  prove every i in next..others.size { bend.end() <= others[i].start() }
  others.insert(next, bend)
  @bends = others
}

// Saws off the far end, with any unused marks that are on it.
pub fn Pipe.cut(edit self, length: Sixteenths) {
  claim if fails { identical(self, old self) } else { @length == length < old @length }
  claim @bends == old @bends
  claim if succeeds { @marks == (old @marks).filter(mark => mark <= length) }

  // The saw makes any cut that leaves some pipe, and spares every bend and its mark.
  spec spares_bends = every bend in old @bends {
    bend.end() <= to_ticks(length) and bend.mark <= length
  }

  claim succeeds == (0 < length < old @length and spares_bends)

  if length >= @length { fail Refusal.not_shorter }
  if length == 0 { fail Refusal.nothing_left }
  if @bends.any(bend => bend.end() > to_ticks(length) or bend.mark > length) {
    fail Refusal.cuts_a_bend
  }

  @length = length
  @marks.retain(mark => mark <= length)
}

// A stretch of pipe, which is straight unless it has a bend.
pub data Portion { ticks: Int, bend: Bend? = none }

// The pipe from its red end to its far end: a straight, and then a curve and a straight for each
// bend. The shape that's drawn and fitted is built from these.
pub fn Pipe.portions(self) -> List<Portion> {
  // The straight and curved portions always add up to the cut length.
  claim result.sum(portion => portion.ticks) == to_ticks(@length)
  claim every portion in result { portion.ticks >= 0 }
  claim result.size == 2 * @bends.size + 1
  claim every i in 0..@bends.size {
    result[2 * i + 1].bend == @bends[i] and result[2 * i + 1].ticks == @bends[i].length()
  }

  // Each straight runs from the curve before it, or the red end, to the next curve or the far end.
  claim every i in 0..=@bends.size {
    from = if i == 0 { 0 } else { @bends[i - 1].end() }
    to = if i == @bends.size { to_ticks(@length) } else { @bends[i].start() }
    result[2 * i].bend is none and result[2 * i].ticks == to - from
  }

  var portions = List<Portion>(), reached = 0
  for bend in @bends {
    invariant portions.sum(portion => portion.ticks) == reached

    portions.push(Portion { ticks: bend.start() - reached })
    portions.push(Portion { ticks: bend.length(), bend })
    reached = bend.end()
  }

  portions.push(Portion { ticks: to_ticks(@length) - reached })
  portions
}

// The lengths of the portions in sixteenths. It's their ends that are rounded, and not their
// lengths, so that the figures a person sees add up too.
pub fn Pipe.taped_portions(self) -> List<Int> {
  claim result.sum() == @length

  // Each portion has its own figure, which is out by less than a sixteenth.
  claim result.size == @portions().size
  claim every i, portion in @portions() {
    result[i] >= 0 and ticks_out(result[i], portion.ticks) < inches.ticks_per_sixteenth
  }

  // The figures up to any point add up to what a tape reads there, to the nearest sixteenth.
  claim every count in 0..=result.size {
    exact = @portions()[..count].sum(portion => portion.ticks)
    2 * ticks_out(result[..count].sum(), exact) < inches.ticks_per_sixteenth
  }

  portions = @portions()
  var lengths = List<Int>(), reached = 0
  for portion in portions {
    invariant lengths.sum() == inches.nearest_sixteenth(reached)

    start = inches.nearest_sixteenth(reached)
    reached += portion.ticks
    lengths.push(inches.nearest_sixteenth(reached) - start)
  }

  lengths
}

spec fn ticks_out(sixteenths: Int, ticks: Int) -> Int {
  (sixteenths * inches.ticks_per_sixteenth - ticks).abs()
}
