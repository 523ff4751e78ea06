// Someone who has only the tape, a pencil and the words of a worked answer. Keep this from calling
// the code in worked.stet, which it checks. Lengths are in sixteenths.
import ./bender { Bend, End, Lineup, Roll, Symbol }
import ./fitting
import ./inches
import ./jobs { Job, Sheet }
import ./pipe { Pipe }
import ./tape { Span }
import ./trial
import ./model

// The words that are still to be read.
type Words { rest: Text }

fn Words.skip(edit self, phrase: Str) {
  @rest = @rest.cut_text(phrase).1 else panic("the words don't go on to say {phrase}")
}

fn Words.length_after(edit self, phrase: Str) -> Int {
  @skip(phrase)
  inches.parse(@rest.cut('"').0) else panic("there's no length after {phrase}")
}

fn Words.degrees_after(edit self, phrase: Str) -> Int {
  @skip(phrase)
  @rest.cut_text("°").0.to_int() else panic("there's no angle after {phrase}")
}

// The bends in the order that the words give them, and the cut.
pub data Orders { bends: List<Bend>, cut: Int }

// A bend's mark and pull, and which step of the numbers says to make it.
data Order { step: Int, mark: Int, pull: Int }

fn Words.first_90(edit self) -> Order {
  @skip("Mark ")
  Order { step: 0, mark: @length_after("= "), pull: @degrees_after("pull to ") }
}

fn Words.outer_bends(edit self, step: Int) -> List<Order> {
  pull = @degrees_after("pull to ")
  [@length_after(": at "), @length_after(", and at ")].map(mark => Order { step, mark, pull })
}

fn Words.offset(edit self, step: Int, pulled: Str) -> List<Order> {
  (second, first) = (@length_after("sooner, at "), @length_after("before that, at "))
  pull = @degrees_after(pulled)
  [first, second].map(mark => Order { step, mark, pull })
}

// The pull that ends an order such as "roll to 90°, 48°."
fn Words.last_degrees(edit self) -> Int {
  figure = @rest.cut_text("°.").0.cut_last(' ').1 else panic("there's no angle")
  figure.to_int() else panic("{figure} isn't an angle")
}

fn Words.marks_and_pulls(edit self, job: Job) -> List<Order> {
  match job {
    :stub => [Order { step: 1, mark: @length_after("and mark "), pull: @degrees_after("Pull to ") }]
    :offset => @offset(1, "pull to ")
    :rolling_offset => @offset(2, "Pull each to ")
    :back_to_back => {
      first = @first_90()
      from_back = @length_after(`+ 3/4" = `)
      mark = @length_after("from the back of the 90, which is ")
      expect mark == back_of(first) + from_back
      [first, Order { step: 1, mark, pull: @last_degrees() }]
    }
    :saddle => {
      center = Order { step: 0, mark: @length_after(`3/16" = `), pull: @degrees_after("Pull to ") }
      [center] + @outer_bends(1)
    }
    :wide_saddle => {
      (second, first) = (@length_after("short of it, at "), @length_after("before that, at "))
      (third, fourth) = (@length_after(`2" to `), @length_after("more to "))
      pull = @degrees_after("Pull each to ")
      [first, second, third, fourth].map(mark => Order { step: 2, mark, pull })
    }
    :kick => {
      first = @first_90()
      (from_back, mark) = (@length_after(`- 1 1/4" = `), @length_after("which is "))
      expect mark == back_of(first) + from_back
      [first, Order { step: 1, mark, pull: @degrees_after("pull to ") }]
    }
    :home_run => {
      (first, phrase) = (@first_90(), "from the back of the 90, at ")
      center = Order { step: 1, mark: @length_after(phrase), pull: @last_degrees() }
      outer = @outer_bends(2)
      last = Order { step: 3, mark: @length_after(phrase), pull: @last_degrees() }
      [first, center] + outer + [last]
    }
  }
}

// How the bender was left before a step.
pub data Setting { lineup: Lineup = Lineup {}, roll: Roll = 0 }

// A step gives one value for all of its bends, or one for each in turn.
fn value_for<T: Copy>(values: [T], place: Int, count: Int) -> T? {
  if values.size == count { values[place] } else if values is [only] { only } else { none }
}

// The bend at `place` among a step's `count`. What the step doesn't say stays as it was left.
fn set_as_told(step: Str, order: Order, place: Int, count: Int, left: Setting) -> Bend {
  others = if place == 0 { "for the second" } else { "for the first" }
  clauses = step.lower_ascii().replace(".", ",").replace(":", ",").split(',').list()
  told = clauses.filter(clause => not clause.contains(others)).join(" ")
  symbols = told.words().list().filter_map(word => Symbol.from_name(word))
  hooks = told.split_text("toward the ").list()[1..].filter_map(it => End.from_name(it.cut(' ').0))
  angles =
    told.cut_text("to keep").0.words().list().filter_map(it => it.strip_suffix("°")?.to_int())
  Bend {
    mark: order.mark,
    lineup: Lineup {
      symbol: value_for(symbols, place, count) else left.lineup.symbol,
      hook: value_for(hooks, place, count) else left.lineup.hook,
    },
    roll: value_for(angles.filter(angle => angle != order.pull), place, count) else left.roll,
    pull: order.pull,
  }
}

// `working` is the steps of "Show me the numbers".
pub fn read(job: Job, working: [Text], left: Setting = Setting {}) -> Orders {
  var words = Words { rest: inches.plain(working.join(" ")) }, bends = List<Bend>()
  orders = words.marks_and_pulls(job)
  for i, order in orders {
    place = orders[..i].count(other => other.step == order.step)
    count = orders.count(other => other.step == order.step)
    bends.push(set_as_told(working[order.step], order, place, count, left))
  }

  words.skip("Cut to ")
  Orders { bends, cut: words.length_after("= ") }
}

// Where the bench's pencil measures from, when it's told to start at the back of this bend.
fn back_of(order: Order) -> Int {
  bend = Bend { mark: order.mark, pull: order.pull }
  origins = tape.origins(Pipe.with_bends([bend]) else panic("the 90 can't be bent"))
  (origins.first_where(it => it.name == "back of bend 1") else panic("it has no back")).at
}

fn make(orders: Orders) -> Pipe {
  var pipe = Pipe()
  for bend in orders.bends {
    expect bend.roll % bender.roll_step == 0
    pipe.add_mark(bend.mark)
    pipe.bend(bend)
  }

  pipe.cut(orders.cut)
  pipe
}

test "on every wall, a pipe that's made from the words of the worked answer passes" {
  job = each(Job.all)
  sheet = job.sheet(each(1..=100))
  made = make(read(job, sheet.working))
  expect made.bends == sheet.worked_pipe.bends and made.length == sheet.worked_pipe.length
  expect trial.run(sheet, made).passes()
  expect model.judge(sheet.wall, made, model.strict) == :passes
}

test "on every wall, the words make the same pipe however the bender was left before each step" {
  job = each(Job.all)
  lineup = Lineup { symbol: each(Symbol.all), hook: each(End.all) }
  left = Setting { lineup, roll: each(0, 180, 275) }
  for sheet in jobs.sheets_of(job) {
    expect read(job, sheet.working, left: left).bends.sorted_by(it => it.mark)
      == sheet.worked_pipe.bends
  }
}

test "on every wall, a first pull that's 7° too far passes or has a bend named" {
  job = each(Job.all)
  sheet = job.sheet(each(1..=100))
  var orders = read(job, sheet.working)
  orders.bends[0].pull += 7
  tried = trial.run(sheet, make(orders))
  expect tried.passes() or tried.debrief?.fault.blamed() == orders.bends[0]
  if tried.debrief is some(found) { expect fitting.passes(sheet.wall, found.repair.pipe) }
}

// What the tape says in one direction, from one of the wall's points to another.
fn taped(sheet: Sheet, direction: Str, to: Size, from: Size = 0) -> Int {
  reading = tape.measure(sheet, Span { from, to }) else panic("there's no such point")
  found = reading.legs.filter_map(leg => inches.parse(try leg.text.strip_suffix(direction)))
  found.first() else panic("the tape doesn't read {direction}")
}

// So many parts of a length, to the nearest sixteenth, with halves going up.
fn share(length: Int, above: Int, below: Int) -> Int { (2 * length * above + below) / (2 * below) }

// The marks from the red end, and then the cut, by the rules of thumb. The back of a first 90 is
// 2 5/16" past its mark.
fn with_a_pencil(job: Job, sheet: Sheet) -> List<Int> {
  across = taped(sheet, "across", 1)
  match job {
    :stub => {
      down = taped(sheet, "down", 1)
      [down - 74, down + across - 32]
    }
    :offset => {
      (rise, finish) = (taped(sheet, "up", 1), taped(sheet, "across", 2) - 48)
      [finish - 2 * rise, finish, across + share(rise, 1, 4)]
    }
    :back_to_back => {
      (left, right) = (taped(sheet, "up", 2) + 48, taped(sheet, "up", 2, from: 1) + 48)
      [left - 74, left - 74 + 37 + across + 12, left + across + right - 64]
    }
    :saddle => {
      rise = taped(sheet, "out", 2) + 12
      (center, spread) = (taped(sheet, "across", 2) + share(rise, 3, 16), share(rise, 5, 2))
      [center - spread, center, center + spread, across + share(rise, 3, 8)]
    }
    :wide_saddle => {
      rise = taped(sheet, "out", 2) + 16
      (near, far) = (taped(sheet, "across", 2) - 32, taped(sheet, "across", 3) + 32)
      [near - 2 * rise, near, far, far + 2 * rise, across + 2 * share(rise, 1, 4)]
    }
    :kick => {
      (down, out) = (taped(sheet, "down", 1), taped(sheet, "out", 1))
      [down - 74, down - 74 + 37 + 6 + 2 * out - 20, down + across - 32 + share(out, 1, 4)]
    }
    :rolling_offset => {
      square = taped(sheet, "up", 1).pow(2) + taped(sheet, "out", 1).pow(2)
      var rise = 0
      while (2 * rise + 1).pow(2) <= 4 * square { rise += 1 }
      finish = taped(sheet, "across", 2) - 112
      [finish - share(rise, 14, 10), finish, across + share(rise, 3, 8)]
    }
    :home_run => {
      (left, right) = (taped(sheet, "down", 2), taped(sheet, "down", 2, from: 1))
      (back, rise) = (left - 74 + 37, taped(sheet, "out", 2) + 12)
      center = back + 6 + taped(sheet, "across", 2) + share(rise, 3, 16)
      (spread, shrink) = (share(rise, 5, 2), share(rise, 3, 8))
      last = back + across + 12 + shrink
      [
        left - 74,
        center - spread,
        center,
        center + spread,
        last,
        left + across + right - 64 + shrink,
      ]
    }
  }
}

test "on every wall, the tape and a pencil give the worked answer's marks and cut" {
  job = each(Job.all)
  sheet = job.sheet(each(1..=100))
  orders = read(job, sheet.working)
  expect orders.bends.map(bend => bend.mark).sorted() + [orders.cut] == with_a_pencil(job, sheet)
}
